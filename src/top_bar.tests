// The bar with the app's name, its links and the account menu.
import test_tabs { BrowserTab, css, open_tab }
import server/scenarios
import ./main { play }
import ./helpers/accounts { invited, signed_in }
import ./helpers/screens { is_within_width }
import ./helpers/workshops { posted }

with scenarios, test_tabs

// Whether just this many matches show, each inside the window and clear of the others.
fn are_whole(tab: BrowserTab, selector: Str, count: Int, width: Int) -> Bool {
  boxes = tab.bounding_boxes(css(selector))
  boxes.size == count
    and boxes.all(box => is_within_width(box, width))
    and boxes.all(box => boxes.count(other => other.overlaps(box)) == 1)
    and not tab.overflows_horizontally(css(selector))
}

fn bar_fits(tab: BrowserTab, controls: Int, width: Int) -> Bool {
  tab.resize(width, 800)
  are_whole(tab, ".shell > header :is(a, button)", controls, width)
    and not tab.overflows_horizontally(css("html, .shell > header, .shell > header > nav"))
}

test "an admin's top bar is whole on a workshop's desk" {
  play(() => {
    tab = signed_in("admin").open_tab("/desk/{posted()}")
    expect [360, 770, 800, 940, 1_200].filter(width => not bar_fits(tab, 7, width)) == []
  })
}

// Layouts change at whole rems, so this tries each of those, and a pixel to either side.
test "everyone's top bar is whole at every width, whatever their name" {
  set_time_limit(5m)
  play(() => {
    (tab, controls) = match each("visitor", "patron", "organizer", "admin") {
      "visitor" => (open_tab("/"), 4)
      "patron" => (invited("w".repeat(64)).0.open_tab("/"), 5)
      "organizer" => (invited("w".repeat(64), :organizer).0.open_tab("/how-it-works"), 7)
      else => (signed_in("admin").open_tab("/"), 7)
    }

    for rems in 23..=84 {
      for width in rems * 16 - 1..=rems * 16 + 1 { expect bar_fits(tab, controls, width) }
    }
  })
}

test "the account menu opens inside the window" {
  play(() => {
    tab = invited("w".repeat(64), :organizer).0.open_tab("/")
    for width in [360, 770, 800, 940, 1_200] {
      tab.resize(width, 800)
      tab.click("Account")
      expect are_whole(tab, "[role=menuitem]", 2, width)
      tab.press("escape")
    }
  })
}
