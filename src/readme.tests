// Follows the example in README.md, a step at a time.
import test_tabs { BrowserTab, open_tab }
import server/scenarios { wait }
import ./main { play }
import ./helpers/accounts { join_by_form, sign_in_by_form }
import ./helpers/results { subjects_after }
import ./helpers/screens { ticket }

with scenarios, test_tabs

fn click_all(tab: BrowserTab, targets: [Str]) {
  for target in targets { tab.click(target) }
}

fn choose_size(tab: BrowserTab, size: Int, button: Str) {
  tab.type("How many are coming, counting you?", "{size}")
  wait(1s)
  tab.click(button)
}

test "the README's example runs as shown" {
  set_time_limit(2m)
  play(() => {
    first = open_tab("/")
    first.click("Sign in or join")
    sign_in_by_form(first, "admin", "a-password")

    click_all(first, ["Desk", "Post a workshop"])
    fields = [
      ("Title", "Bookbinding"),
      ("Room", "Maker Room"),
      ("Date", "2027-03-02"),
      ("Starts", "10:00"),
      ("Ends", "11:00"),
      ("Seats", "6"),
      ("Pass limit", "1"),
    ]
    for (field, typed) in fields { first.type(field, typed) }
    first.click("Post workshop")

    click_all(first, ["Workshops", "Bookbinding"])
    choose_size(first, 4, "Sign up")
    expect first.is_visible("You're in") and first.is_visible("2 free")

    ann = open_tab(first.address(), browser: "private")
    ann.click("Sign in to get seats")
    join_by_form(ann, "ann")
    choose_size(ann, 5, "Join the line")
    expect ticket(ann) == ["You're 1st in line", "0 of 1", "0 of 5"]

    click_all(first, ["Account", "Sign out", "Bookbinding", "Sign in to get seats"])
    join_by_form(first, "bo")
    choose_size(first, 1, "Sign up")
    expect ticket(first) == ["You're in"]
    expect ticket(ann) == ["You're 1st in line", "1 of 1", "1 of 5"]

    click_all(first, ["Account", "Sign out", "Sign in or join"])
    sign_in_by_form(first, "admin", "a-password")
    expect subjects_after(() => click_all(first, ["Bookbinding", "Give up our seats", "Leave"]))
      == ["ann: You're in: Bookbinding"]
    expect ticket(ann) == ["You're in"]
  })
}
