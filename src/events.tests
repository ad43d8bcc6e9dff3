import test_tabs { css, open_tab }
import server/scenarios { wait }
import ../share/line { full_line }
import ../share/seating { Terms }
import ./main { play }
import ./helpers/patrons { change_size, drop_out, signed_up }
import ./helpers/workshops { edit_details, full_workshop }

test "leaving is told apart from being removed" {
  without_di = full_line().after_leaving("di")
  expect between(full_line(), without_di, "di") == [:left(4, 2)]
  expect between(full_line(), without_di, "olga") == [:removed(4, 2)]
  expect between(full_line(), full_line(), "olga").is_empty()
}

test "lowering the limit can start the saving" {
  strict = full_line().with_terms(Terms { seats: 6, pass_limit: 0 })
  expect between(full_line(), strict, "olga") == [:limit_set(0), :saving_began(3, 5)]
}

test "a visitor reads the whole story of a line" with scenarios, test_tabs {
  play(() => {
    full = full_workshop()
    change_size(full.bo, full.id, 1)
    ed = signed_up("ed", full.id, 1)
    change_size(full.di, full.id, 3)
    tab = open_tab("/workshops/{full.id}")
    expect tab.count(css(".entry")) == 8
    tab.click("Show earlier changes")

    // These push entries from the first page onto the second.
    drop_out(ed, full.id)
    edit_details(full.id, it => { it.terms.seats = 10 })
    wait(3s)

    expect tab.texts(css(".entry p")).reversed() == [
      "Ticket 1 signed up as a party of 4.",
      "Ticket 1 got 4 seats.",
      "Ticket 2 signed up as a party of 2.",
      "Ticket 2 got 2 seats.",
      "Ticket 3 signed up as a party of 5.",
      "Ticket 4 signed up as a party of 2.",
      "Ticket 2 shrank to 1, and kept its place.",
      "Ticket 5 signed up as a party of 1.",
      "Ticket 5 got 1 seat, passing tickets 3 and 4.",
      "We began saving seats for ticket 3.",
      "Ticket 4 grew to 3, and went to the back as ticket 6.",
      "Ticket 5, a party of 1, left.",
      "An organizer changed the room to 10 seats.",
      "Ticket 3 got 5 seats.",
      "We began saving seats for ticket 6.",
    ]
  })
}
