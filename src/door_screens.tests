// What organizers and patrons see and do on the day.
import test_tabs { BoundingBox, BrowserTab, becomes_true, css, role }
import server/scenarios { anonymous, wait }
import ./catalog
import ./door
import ./main { play }
import ./workshop { Listing, o_clock, sample_listing }
import ./helpers/accounts { invited, signed_in }
import ./helpers/on_the_day {
  all_no_shows, check_in_all, make_last_call, organizer_at, saving_for_cy, two_chairs_short,
  without_bo_and_cy,
}
import ./helpers/patrons { change_size }
import ./helpers/results { roster, seats_in }
import ./helpers/screens { is_in_view, rows, tables_fit, widths_that_fail }
import ./helpers/workshops { posted, workshop_with }

with scenarios, test_tabs

test "an organizer finds a party by name or ticket, and checks it in" {
  set_time_limit(2m)
  play(() => {
    id = workshop_with([4, 6, 5, 3, 2], notes: ["", "One wheelchair"])
    tab = organizer_at("10:05").open_tab("/desk/{id}")
    tab.click("Door")
    for width in [360, 800, 1200] {
      tab.resize(width, 900)
      for search in ["ed", " ED", "5"] {
        tab.type("Find a party", search)
        expect rows(tab) == ["ed ed@example.com 5 2 0 Check in"]
      }

      tab.click("Check in ed")
      expect rows(tab) == ["ed ed@example.com Checked in Undo 5 2 0 Add chairs"]
      expect roster(id)[4] == "5 ed2 waiting, here"
      tab.click("Undo check-in for ed")
      expect roster(id)[4] == "5 ed2 waiting"
    }

    tab.type("Find a party", "6")
    expect tab.is_visible("No party matches that.")
  })
}

test "the door's screen opens and closes by itself" {
  play(() => {
    id = workshop_with([4])
    (clock, before, after) = each(
      ("08:59", "The door opens an hour before the start.", "Check in ann"),
      ("10:59", "Check in ann", "The door closed when this workshop ended."),
    )
    tab = organizer_at(clock).open_tab("/desk/{id}/door")
    expect tab.is_visible(before) and not tab.is_visible(after)
    wait(65s)
    expect tab.is_visible(after) and not tab.is_visible(before)
  })
}

test "the door needs no scrolling sideways, from a phone up" {
  set_time_limit(2m)
  play(() => {
    id = workshop_with([4, 6, 5, 3, 2], notes: ["", "", "W".repeat(300)])
    olga = organizer_at("10:05")
    check_in_all(olga, id, [1, 4])
    tab = olga.open_tab("/desk/{id}/door")
    expect widths_that_fail(tab, width => tables_fit(tab, width)) == []
  })
}

test "patrons are told to check in, and see when they have" {
  play(() => {
    id = workshop_with([4, 6, 5])
    check_in_all(organizer_at("09:30"), id, [1])
    (name, advice) = each(
      ("ann", "You're checked in."),
      ("bo", "Check in at the door by the start, or you may lose your seats."),
      (
        "cy",
        "You may come and stand by for seats. Check in at the door by the start, or you may lose your place.",
      ),
    )
    for address in ["/workshops/{id}", "/my-seats"] {
      expect signed_in(name).open_tab(address).texts(css(".door-advice")) == [advice]
    }
  })
}

test "an absent party's patron is told what happened" {
  play(() => {
    (id, olga) = without_bo_and_cy()
    make_last_call(olga, id)
    (bo, cy) = (signed_in("bo").open_tab("/workshops/{id}"), signed_in("cy").open_tab("/my-seats"))
    advice = "If you get here before the end, check in at the door to join the back of the line."
    expect bo.texts(css(".party")) == [
      "Your party of 6 was absent It wasn't checked in at last call, so it lost its seats. {advice} One wheelchair Delete note",
    ]
    expect bo.is_visible("Nobody is waiting.") and bo.count(css(".mine")) == 0
    expect cy.texts(css(".standing, .door-advice")) == ["Your party of 5 was absent", advice]
    cy.click("Bookbinding")
    expect cy.is_visible("It wasn't checked in at last call, so it lost its place in line.")
    expect cy.texts(css(".entry p"))[..5].reversed() == [
      "An organizer made last call.",
      "Ticket 2 was absent, and lost its 6 seats.",
      "Ticket 3, a party of 5, was absent, and lost its place.",
      "Ticket 4 got 3 seats.",
      "Ticket 5 got 2 seats.",
    ]
  })
}

fn listed(tab: BrowserTab, label: Str) -> List<Text> {
  tab.texts(css("ul[aria-label='{label}'] li"))
}

test "an organizer makes last call, and then lets in a latecomer and a walk-in" {
  play(() => {
    (id, olga) = without_bo_and_cy()
    tab = olga.open_tab("/desk/{id}/door")
    tab.click("Last call")
    expect listed(tab, "Would be absent")
      == ["Ticket 2: bo, party of 6", "Ticket 3: cy, party of 5"]
    expect listed(tab, "Would be seated")
      == ["Ticket 4: di, party of 3", "Ticket 5: ed, party of 2"]
    tab.click("Make last call")
    expect tab.is_visible("Seats: 9 taken, 0 saved, 1 free")
    expect not tab.is_visible(role(:button, "Last call"))
      and not tab.is_visible("Undo check-in for ann")

    for button in ["Check in bo", "Check in party"] { tab.click(button) }
    tab.click("Add a walk-in")
    tab.type("Name", "Flo")
    tab.type("People", "11")
    tab.click("Add party")
    expect tab.has_text(css("dialog"), "This workshop has only 10 seats")
    tab.type("People", "1")
    tab.set_network(each(:ok, :lost_reply(1)))
    tab.click("Add party")
    wait(20s)
    expect rows(tab) == [
      "ann ann@example.com Checked in 1 4",
      "di di@example.com Checked in 4 3",
      "ed ed@example.com Checked in 5 2",
      "Flo Walk-in Checked in 7 1",
      "bo bo@example.com One wheelchair Checked in 6 6 1 0 Add chairs",
      "cy cy@example.com Absent, was waiting 3 5 0 Check in",
    ]
    expect listed(tab, "Held back") == ["Nobody"]

    visitor = anonymous().open_tab("/workshops/{id}")
    expect visitor.is_visible("Ticket 7 walked in as a party of 1.")
    expect visitor.is_visible("Ticket 2 came late, and went to the back as ticket 6.")
    expect not visitor.screen().contains("Flo")
  })
}

test "Last call is enabled at the start with no reload, and Not yet changes nothing" {
  play(() => {
    id = workshop_with([4, 6, 5])
    olga = organizer_at("09:59")
    check_in_all(olga, id, [1, 3])
    (tab, too_soon) = (olga.open_tab("/desk/{id}/door"), "You can make it from the start.")
    expect tab.is_disabled("Last call") and tab.is_visible(too_soon)
    wait(65s)
    expect tab.is_enabled("Last call") and not tab.is_visible(too_soon)

    for button in ["Last call", "Not yet"] { tab.click(button) }
    expect not tab.is_visible(css("dialog"))
    expect roster(id) == ["1 ann4 seated, here", "2 bo6 seated", "3 cy5 waiting, here"]
    expect not olga.send(Server.catalog.one(id)).board.has_had_last_call
  })
}

test "last call is refused if another organizer checks someone in, whether or not the page has heard" {
  play(() => {
    id = workshop_with([4, 6, 5])
    _ = invited("pat", :organizer)
    (olga, pat) = (organizer_at("10:05"), signed_in("pat"))
    check_in_all(olga, id, [1, 3])
    tab = olga.open_tab("/desk/{id}/door")
    tab.click("Last call")
    expect listed(tab, "Would be absent") == ["Ticket 2: bo, party of 6"]
    expect listed(tab, "Would be seated") == ["Ticket 3: cy, party of 5"]

    if each(false, true) {
      check_in_all(pat, id, [2])
      wait(5s)
      tab.click("Make last call")
    } else {
      tab.set_network(:late_request(5s), only: "call_last")
      tab.click("Make last call")
      check_in_all(pat, id, [2])
      tab.set_network(:ok)
    }

    wait(10s)
    expect not olga.send(Server.catalog.one(id)).board.has_had_last_call
    expect listed(tab, "Would be absent") == ["Nobody"]
      and listed(tab, "Would be seated") == ["Nobody"]
    tab.click("Make last call")
    expect tab.is_visible("Last call has been made.")
    expect roster(id) == ["1 ann4 seated, here", "2 bo6 seated, here", "3 cy5 waiting, here"]
  })
}

test "the door says who would be seated without the party that seats are saved for" {
  play(() => {
    (id, olga) = saving_for_cy()
    tab = olga.open_tab("/desk/{id}/door")
    expect tab.texts(css(".saved-seats")) == [
      "cy, ticket 3, has 2 of 5 seats saved. Removing that party would seat: Ticket 5: ed, party of 2",
    ]
    for button in ["Remove cy", "Remove party"] { tab.click(button) }
    expect roster(id).last() == "5 ed2 seated, here" and tab.count(css(".saved-seats")) == 0
  })
}

test "Remove asks first, and only promises an email to a party that has a patron" {
  play(() => {
    id = workshop_with([4])
    olga = organizer_at("10:05")
    _ = olga.send(Server.door.add_walk_in(id, "Flo", 2))
    (tab, warning) =
      (olga.open_tab("/desk/{id}/door"), "The line moves at once, so this can't be undone.")
    tab.click("Remove ann")
    expect question(tab) == ["Remove ann's party of 4?", "We'll email them. {warning}"]
    tab.click("Cancel")
    tab.click("Remove Flo")
    expect question(tab) == ["Remove Flo's party of 2?", warning]
    tab.click("Cancel")
    expect roster(id) == ["1 ann4 seated", "2 Flo2 seated, here"]
  })
}

test "if everyone came, nobody is absent, and at the end each party is told how it stood" {
  play(() => {
    id = workshop_with([4, 6, 5])
    olga = organizer_at("10:05")
    check_in_all(olga, id, [1, 2, 3])
    make_last_call(olga, id)
    tab = olga.open_tab("/desk/{id}")
    expect tab.texts(css("h2")) == ["Coming", "Waiting", "Absent"]
    expect tab.is_visible("Nobody is absent.")
    tab.close()

    _ = organizer_at("11:00")
    (ann, cy) =
      (signed_in("ann").open_tab("/workshops/{id}"), signed_in("cy").open_tab("/workshops/{id}"))
    expect [ann, cy].all(it => it.is_visible("The list closed when this workshop ended."))
    expect ann.texts(css(".party")) == ["Your party of 4 was in"]
    expect cy.texts(css(".party")) == ["Your party of 5 was still waiting"]
    ann.visit("/my-seats")
    expect ann.texts(css("h2, h3, .availability")) == ["Past and canceled", "Bookbinding", "Closed"]
  })
}

test "the roster has who came and both counts, on screen and on paper" {
  set_time_limit(2m)
  play(() => {
    (id, olga) = without_bo_and_cy()
    make_last_call(olga, id)
    _ = olga.send(Server.door.add_walk_in(id, "W".repeat(100), 2))
    tab = olga.open_tab("/desk/{id}/door")
    for address in ["/desk/{id}/door", "/desk/{id}"] {
      tab.visit(address)
      expect widths_that_fail(tab, width => tables_fit(tab, width)) == []
    }

    for is_printing in [false, true] {
      tab.resize(720, 2_000)
      tab.set_printing(is_printing)
      expect tab.texts(css(".turnout")) == ["Attendance: 9 attended, 6 no-shows"]
      expect tab.texts(css(".person")) == [
        "ann ann@example.com Checked in",
        "di di@example.com Checked in",
        "ed ed@example.com Checked in",
        "{"W".repeat(100)} Walk-in Checked in",
        "bo bo@example.com One wheelchair Absent, had seats",
        "cy cy@example.com Absent, was waiting",
      ]
      expect tables_fit(tab, 720)
    }
  })
}

test "the desk's past workshops have both counts, unless attendance wasn't recorded" {
  play(() => {
    unrecorded = posted(listing: Listing { ..sample_listing("Zines"), start_time: o_clock(9) })
    (id, olga) = without_bo_and_cy()
    make_last_call(olga, id)
    tab = organizer_at("12:00").open_tab("/desk?period=past")
    expect rows(tab) == [
      "Bookbinding Mar 6, 2027, 10:00 AM 9 6 Maker Room 10 9 0 0",
      "Zines Mar 6, 2027, 9:00 AM Not recorded Maker Room 6 0 0 0",
    ]
    tab.visit("/desk/{unrecorded}")
    expect tab.texts(css(".turnout")) == ["Attendance: not recorded"]
  })
}

test "an organizer is shown how many chairs it takes, and confirms" {
  play(() => {
    (id, olga) = two_chairs_short()
    tab = olga.open_tab("/desk/{id}/door")
    expect rows(tab) == [
      "ann ann@example.com Checked in Undo 1 7",
      "bo bo@example.com Checked in Undo 2 5 0 Add chairs",
    ]
    tab.click("Add chairs for bo")
    expect tab.is_visible("Add 2 chairs for bo's party?")
    tab.click("Cancel")
    expect seats_in(id) == 10

    tab.click("Add chairs for bo")
    tab.set_network(each(:ok, :lost_reply(1)))
    tab.click("Add 2 chairs")
    expect becomes_true(20s, () => tab.is_visible("bo's party is seated."))
    expect tab.is_visible("Seats: 12 taken, 0 saved, 0 free")
      and not tab.is_visible("Add chairs for bo")
    tab.click("Roster")
    expect tab.texts(css(".turnout")) == ["Attendance: 12 attended, 0 no-shows"]
    tab.visit("/workshops/{id}")
    expect tab.texts(css(".entry p"))[..2].reversed()
      == ["An organizer changed the room to 12 seats.", "Ticket 2 got 5 seats."]
  })
}

test "an organizer whose chairs are refused is told why, even once the party's row has gone" {
  set_time_limit(2m)
  play(() => {
    _ = invited("pat", :organizer)
    (id, olga) = two_chairs_short()
    tab = olga.open_tab("/desk/{id}/door")
    tab.resize(360, 640)
    tab.click("Add chairs for bo")
    change_size(signed_in("ann"), id, 6)
    wait(5s)
    tab.click("Add 2 chairs")
    changed = css("[role=alert]", showing: "The number of chairs that it takes has just changed.")
    expect is_in_view(tab, changed, 360, 640) and seats_in(id) == 10

    other = signed_in("pat").open_tab("/desk/{id}/door")
    for it in [tab, other] { it.click("Add chairs for bo") }
    expect not tab.is_visible(changed)
    other.click("Add 1 chair")
    wait(5s)
    tab.click("Add 1 chair")
    seated = css("[role=alert]", showing: "That party already has its seats.")
    expect is_in_view(tab, seated, 360, 640) and seats_in(id) == 11
  })
}

test "an organizer is told who has to be seated first, and isn't asked to confirm" {
  play(() => {
    (id, olga) = saving_for_cy()
    tab = olga.open_tab("/desk/{id}/door")
    tab.click("Add chairs for ed")
    expect tab.is_visible(
      "Ticket 3 is ahead in line and is at the pass limit, so it has to be seated first."
    )
    expect not tab.is_visible(css("dialog")) and seats_in(id) == 10
    tab.click("Roster")
    expect not tab.is_visible("Add chairs for cy")
  })
}

test "Add chairs needs no scrolling sideways, from a phone up" {
  set_time_limit(2m)
  play(() => {
    (id, olga) = saving_for_cy()
    _ = olga.send(Server.door.add_walk_in(id, "W".repeat(100), 2))
    tab = olga.open_tab("/desk/{id}/door")
    expect widths_that_fail(
      tab,
      width => tables_fit(tab, width) and is_in_view(tab, "Add chairs for cy", width, 2_000),
    ) == []
  })
}

fn toast(text: Str) -> Text { css("[data-kind]", showing: text) }

fn walk_in(tab: BrowserTab, name: Str, size: Int) {
  tab.click("Add a walk-in")
  tab.type("Name", name)
  tab.type("People", "{size}")
  tab.click("Add party")
}

test "on a phone, the door says where a walk-in or a latecomer stands, with no scrolling" {
  set_time_limit(2m)
  play(() => {
    id = workshop_with([9])
    tab = organizer_at("10:05").open_tab("/desk/{id}/door")
    tab.resize(360, 640)
    walk_in(tab, "Flo", 1)
    expect is_in_view(tab, toast("Flo's party is seated."), 360, 640)
    walk_in(tab, "Gus", 2)
    expect is_in_view(tab, toast("Gus's party is 1st in line."), 360, 640)

    wait(1m)
    for button in ["Add chairs for Gus", "Add 2 chairs", "Last call", "Make last call"] {
      tab.click(button)
    }

    expect roster(id) == ["1 ann9 absent", "2 Flo1 seated, here", "3 Gus2 seated, here"]
    for button in ["Check in ann", "Check in party"] { tab.click(button) }
    expect is_in_view(tab, toast("ann's party is seated."), 360, 640)

    wait(1m)
    walk_in(tab, "W".repeat(100), 2)
    long = toast("{"W".repeat(100)}'s party is 1st in line.")
    expect is_in_view(tab, long, 360, 640) and not tab.overflows_horizontally(long)
  })
}

test "a latecomer's position is given even if its row goes before the reply comes" {
  play(() => {
    (id, olga) = saving_for_cy()
    tab = olga.open_tab("/desk/{id}/door")
    tab.set_network(each(:ok, :lost_reply(1)), only: "check_in")
    for button in ["Check in bo", "Check in party"] { tab.click(button) }
    expect becomes_true(20s, () => tab.is_visible("bo's party is 3rd in line."))
  })
}

test "checking in a party that doesn't move says nothing of its place" {
  play(() => {
    id = workshop_with([9, 2])
    tab = organizer_at("10:05").open_tab("/desk/{id}/door")
    for name in ["ann", "bo"] { tab.click("Check in {name}") }
    expect not tab.screen().contains("party is")
  })
}

// Ann, Bo, Cy, Di and Ed had 2 seats each. An organizer has checked in Ann and Bo with a tap each,
// and made last call.
fn three_absent() -> (Text, BrowserTab) {
  id = workshop_with([2, 2, 2, 2, 2])
  tab = organizer_at("10:05").open_tab("/desk/{id}/door")
  for button in ["Check in ann", "Check in bo", "Last call", "Make last call"] { tab.click(button) }
  expect roster(id)[1..] == ["2 bo2 seated, here", "3 cy2 absent", "4 di2 absent", "5 ed2 absent"]
  (id, tab)
}

fn question(tab: BrowserTab) -> List<Text> { tab.texts(css("dialog :is(h2, p)")) }

fn question_about(name: Str, ticket: Int, size: Int) -> List<Text> {
  [
    "Check in {name}'s party of {size}?",
    "Ticket {ticket} was absent at last call, so it goes to the back of the line. This can't be undone.",
  ]
}

// Taps the middle of where something was, whatever is there now.
fn tap_spot(tab: BrowserTab, spot: BoundingBox) {
  page = tab.bounding_box(css("html"))
  tab.finger_down(
    css("html"),
    spot.x + spot.width / 2.0 - page.x,
    spot.y + spot.height / 2.0 - page.y,
  )
  tab.finger_up()
}

test "Check in asks about an absent party, so a stray tap seats no other" {
  set_time_limit(2m)
  play(() => {
    (id, tab) = three_absent()
    (width, height) = each((390, 844), (800, 1100), (1200, 900))
    tab.resize(width, height)
    before = roster(id)
    tab.tap("Check in di")
    expect question(tab) == question_about("di", 4, 2)
    tab.tap("Cancel")
    wait(1s)
    expect roster(id) == before

    tab.tap("Check in di")
    spot = tab.bounding_box(each("Check in di", "Check in party"))
    wait(1s)
    tab.tap("Check in party")
    expect tab.is_visible("di's party is seated.")
    wait(500ms)
    tap_spot(tab, spot)
    wait(5s)
    expect roster(id)[2..] == ["3 cy2 absent", "5 ed2 absent", "6 di2 seated, here"]
    tab.visit("/desk/{id}")
    expect tab.texts(css(".turnout")) == ["Attendance: 6 attended, 4 no-shows"]
  })
}

test "the question about an absent party stays its own while another organizer checks people in" {
  set_time_limit(2m)
  play(() => {
    _ = invited("pat", :organizer)
    (id, olga) = three_absent()
    pat = signed_in("pat").open_tab("/desk/{id}/door")
    olga.click("Check in di")
    for button in ["Check in ed", "Check in party"] { pat.click(button) }
    wait(5s)
    expect question(olga) == question_about("di", 4, 2)
    olga.click("Check in party")
    wait(5s)
    expect roster(id)[2..] == ["3 cy2 absent", "6 ed2 seated, here", "7 di2 seated, here"]

    for tab in [olga, pat] { tab.click("Check in cy") }

    // Either both answers are on their way at once, or Cy's row has gone before Pat answers.
    is_at_once = each(true, false)
    if is_at_once { olga.set_network(:late_request(1s), only: "check_in") }
    olga.click("Check in party")
    if not is_at_once { wait(5s) }
    expect question(pat) == question_about("cy", 3, 2)
    pat.click("Check in party")
    wait(3s)
    (first, second) = if is_at_once { (pat, olga) } else { (olga, pat) }
    expect not first.has_text(css("body"), "taken a new ticket")
    expect second.is_visible("That party has just left, or taken a new ticket.")
    expect roster(id)[2..] == ["6 ed2 seated, here", "7 di2 seated, here", "8 cy2 seated, here"]
  })
}

test "one tap still checks a party in if last call is made while it's on the way" {
  play(() => {
    id = workshop_with([4, 6])
    olga = organizer_at("10:05")
    tab = olga.open_tab("/desk/{id}/door")
    tab.set_network(:late_request(2s), only: "check_in")
    tab.click("Check in bo")
    make_last_call(olga, id)
    expect becomes_true(20s, () => tab.is_visible("bo's party is seated."))
    expect roster(id) == ["1 ann4 absent", "3 bo6 seated, here"]
  })
}

test "on a phone, last call's question opens at its warning" {
  set_time_limit(2m)
  play(() => {
    (id, tab) = all_no_shows(10)
    tab.resize(360, 640)
    tab.tap("Last call")
    warning = css("dialog p", showing: "This can't be undone")
    for words in [css("h2", text: "Make last call?"), warning, css("h3", text: "Would be absent")] {
      expect is_in_view(tab, words, 360, 640)
    }

    expect not is_in_view(tab, "Make last call", 360, 640)
    tab.scroll_by(css("dialog"), 0.0, 1_000.0)
    expect is_in_view(tab, "Make last call", 360, 640)
    tab.tap("Make last call")
    expect roster(id) == List.filled_by(20, i => if i < 10 {
      Text("{i + 1} patron{i}1 absent")
    } else {
      Text("{i + 1} Walker {i - 10}1 seated, here")
    })
  })
}
