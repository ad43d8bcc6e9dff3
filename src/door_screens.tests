// What organizers and patrons see and do on the day.
import test_tabs { BrowserTab, css }
import server/scenarios { wait }
import ./account { signed_in }
import ./desk { screen_widths, tables_fit }
import ./door {
  check_in_all, make_last_call, organizer_at, roster, without_bo_and_cy, workshop_with,
}
import ./main { play }

with scenarios, test_tabs

fn rows(tab: BrowserTab) -> List<Text> {
  tab.texts(css(".guest-table tbody tr")).filter(row => not row.is_blank())
}

test "an organizer finds a party by name or ticket, and checks it in" {
  set_time_limit(2m)
  play(() => {
    id = workshop_with([4, 6, 5, 3, 2], notes: ["", "One wheelchair"])
    tab = organizer_at("10:05").open_tab("/desk/{id}")
    tab.click("Door")
    for width in [360, 800, 1200] {
      tab.resize(width, 900)
      for search in ["ed", " ED", "5"] {
        tab.type("Find a party", search)
        expect rows(tab) == ["ed ed@example.com 5 2 0 Check in"]
      }

      tab.click("Check in ed")
      expect rows(tab) == ["ed ed@example.com Checked in Undo 5 2 0"]
      expect roster(id)[4] == "5 ed2 waiting, here"
      tab.click("Undo check-in for ed")
      expect roster(id)[4] == "5 ed2 waiting"
    }

    tab.type("Find a party", "6")
    expect tab.is_visible("No party matches that.")
  })
}

test "the door's screen opens and closes by itself" {
  play(() => {
    id = workshop_with([4])
    (clock, before, after) = each(
      ("08:59", "The door opens an hour before the start.", "Check in ann"),
      ("10:59", "Check in ann", "The door closed when this workshop ended."),
    )
    tab = organizer_at(clock).open_tab("/desk/{id}/door")
    expect tab.is_visible(before) and not tab.is_visible(after)
    wait(65s)
    expect tab.is_visible(after) and not tab.is_visible(before)
  })
}

test "the door needs no scrolling sideways, from a phone up" {
  set_time_limit(2m)
  play(() => {
    id = workshop_with([4, 6, 5, 3, 2], notes: ["", "", "W".repeat(300)])
    olga = organizer_at("10:05")
    check_in_all(olga, id, [1, 4])
    tab = olga.open_tab("/desk/{id}/door")
    expect screen_widths.filter(width => {
      tab.resize(width, 2_000)
      not tables_fit(tab, width)
    }) == []
  })
}

test "patrons are told to check in, and see when they have" {
  play(() => {
    id = workshop_with([4, 6, 5])
    check_in_all(organizer_at("09:30"), id, [1])
    (name, advice) = each(
      ("ann", "You're checked in."),
      ("bo", "Check in at the door by the start, or you may lose your seats."),
      (
        "cy",
        "You may come and stand by for seats. Check in at the door by the start, or you may lose your place.",
      ),
    )
    for address in ["/workshops/{id}", "/my-seats"] {
      expect signed_in(name).open_tab(address).texts(css(".door-advice")) == [advice]
    }
  })
}

test "an absent party's patron is told what happened" {
  play(() => {
    (id, olga) = without_bo_and_cy()
    make_last_call(olga, id)
    (bo, cy) = (signed_in("bo").open_tab("/workshops/{id}"), signed_in("cy").open_tab("/my-seats"))
    advice = "If you get here before the end, check in at the door to join the back of the line."
    expect bo.texts(css(".party")) == [
      "Your party of 6 was absent It wasn't checked in at last call, so it lost its seats. {advice} One wheelchair Delete note",
    ]
    expect bo.is_visible("Nobody is waiting.") and bo.count(css(".mine")) == 0
    expect cy.texts(css(".standing, .door-advice")) == ["Your party of 5 was absent", advice]
    cy.click("Bookbinding")
    expect cy.is_visible("It wasn't checked in at last call, so it lost its place in line.")
    expect cy.texts(css(".entry p"))[..5].reversed() == [
      "An organizer made last call.",
      "Ticket 2 was absent, and lost its 6 seats.",
      "Ticket 3, a party of 5, was absent, and lost its place.",
      "Ticket 4 got 3 seats.",
      "Ticket 5 got 2 seats.",
    ]
  })
}
