import test_tabs { open_tab }
import server/scenarios
import ./main { play }

test "a visitor is told when there are no workshops" with scenarios, test_tabs {
  play(() => {
    expect open_tab("/").is_visible("No workshops are coming up yet.")
  })
}
