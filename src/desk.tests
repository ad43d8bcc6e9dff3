import test_tabs { BrowserTab, css }
import server/scenarios { wait }
import ./door
import ./main { play }
import ./parties
import ./workshop { Listing, o_clock, sample_listing }
import ./helpers/accounts { signed_in }
import ./helpers/clock { wait_until, wait_until_end }
import ./helpers/patrons { booking_of, change_size, drop_out, signed_up }
import ./helpers/results { notes_in, sizes_in }
import ./helpers/screens { is_within_width, rows, tables_fit, widths_that_fail }
import ./helpers/workshops { call_off, edit_details, full_workshop, posted }

with scenarios, test_tabs

test "an organizer watches who is coming and who is waiting" {
  play(() => {
    full = full_workshop()
    tab = signed_in("admin").open_tab("/workshops/{full.id}")
    tab.click("Roster")
    drop_out(full.ann, full.id)
    _ = signed_up("ed", full.id, 3)
    wait(5s)

    expect tab.texts(css(".stats dd")) == ["4 of 6", "2", "8", "1"]
    expect rows(tab, label: "Coming") == ["bo bo@example.com 2 2", "di di@example.com 4 2"]
    expect rows(tab, label: "Waiting")
      == ["cy cy@example.com One wheelchair 3 5 1 1 2", "ed ed@example.com 5 3 2 0"]
  })
}

test "the roster sorts each figure as a number" {
  play(() => {
    id = posted(seats: 12)
    for (name, size) in [("ann", 12), ("di", 10), ("bo", 2), ("cy", 9)] {
      _ = signed_up(name, id, size)
    }

    tab = signed_in("admin").open_tab("/desk/{id}")
    for (heading, order) in [
      ("People", "bo cy di"), ("Ticket", "di bo cy"), ("Name", "bo cy di"),
      ("Position", "di bo cy"),
    ] {
      tab.click(css("table[aria-label=Waiting] th button", text: heading))
      expect rows(tab, label: "Waiting").map(row => Text(row.cut(' ').0)).join(" ") == order
    }
  })
}

test "an organizer removes a party, and its note goes with it" {
  play(() => {
    full = full_workshop()
    tab = signed_in("admin").open_tab("/desk/{full.id}")
    for name in ["cy", "ann"] {
      tab.click("Remove {name}")
      tab.click("Remove party")
    }

    expect sizes_in(full.id) == ([2, 2], [])
    expect full.cy.send(Server.parties.my_note(full.id)) == ""
  })
}

test "the parties that stay keep their notes through a removal, a move and a cancellation" {
  play(() => {
    id = posted(seats: 10)
    _ = signed_up("ann", id, 4, note: "One wheelchair")
    bo = signed_up("bo", id, 4, note: "Late")
    _ = signed_up("cy", id, 5, note: "Two toddlers")
    staying: List<Text> = ["One wheelchair", "Two toddlers"]

    signed_in("admin").send(Server.desk.remove(id, booking_of(bo, id)))
    expect notes_in(id) == staying and bo.send(Server.parties.my_note(id)) == ""
    edit_details(id, it => { it.listing.room = "Garden" })
    expect notes_in(id) == staying
    call_off(id)
    expect notes_in(id) == staying
  })
}

test "a party that has changed since the organizer looked isn't removed" {
  play(() => {
    full = full_workshop()
    seen = booking_of(full.cy, full.id)
    change_size(full.cy, full.id, each(4, 6))
    expect signed_in("admin").send(Server.desk.remove(full.id, seen)) fails _
    expect sizes_in(full.id).1.size == 2
  })
}

test "an old roster can't remove a newcomer who is just like a party that left" {
  play(() => {
    full = full_workshop()
    seen = booking_of(full.di, full.id)
    drop_out(full.di, full.id)
    _ = signed_up("ed", full.id, 2)
    expect signed_in("admin").send(Server.desk.remove(full.id, seen)) fails e
      and e.message == "That party has just left, or taken a new ticket."
    expect sizes_in(full.id) == ([4, 2], [5, 2])
  })
}

test "an organizer cancels a workshop, and can then change nothing in it" {
  play(() => {
    (full, admin) = (full_workshop(), signed_in("admin"))
    tab = admin.open_tab("/desk/{full.id}")
    expect tab.is_visible("Edit") and tab.is_visible("Remove ann")
    for button in ["More", "Cancel workshop", "Cancel it"] { tab.click(button) }
    expect not tab.is_visible("Edit") and not tab.is_visible("Remove ann")
    expect admin.send(Server.desk.remove(full.id, booking_of(full.ann, full.id))) fails e
      and e.message == "This workshop has been canceled."
  })
}

test "a patron can't see the roster or remove anyone" {
  play(() => {
    full = full_workshop()
    expect not full.cy.open_tab("/workshops/{full.id}").is_visible("Roster")
    expect full.cy.send(Server.desk.guests(full.id)) fails e and e.kind is :forbidden
    expect full.cy.send(Server.desk.remove(full.id, booking_of(full.ann, full.id))) fails e
      and e.kind is :forbidden
  })
}

test "the desk has each workshop's figures, among the upcoming until it ends" {
  play(() => {
    full = full_workshop()
    drop_out(full.ann, full.id)
    call_off(posted(seats: 9, listing: Listing {
      ..sample_listing("Zines"),
      start_time: o_clock(9),
    }))

    zines = "Zines Canceled Mar 6, 2027, 9:00 AM Maker Room 9 0 0 0"
    books = "Bookbinding Mar 6, 2027, 10:00 AM Maker Room 6 4 2 5"

    before = signed_in("admin").open_tab("/desk")
    expect rows(before, "Workshops") == [zines, books]
    before.close()

    (moment, upcoming, past) = each<(Text, List<Text>, List<Text>)>(
      ("2027-03-06T09:00:00Z", [books], [zines]),
      ("2027-03-06T11:59:00Z", [books], [zines]),
      ("2027-03-06T12:00:00Z", [], [books, zines]),
    )
    wait_until(moment)
    tab = signed_in("admin").open_tab("/desk")
    expect rows(tab, label: "Workshops") == upcoming
    tab.click("Past")
    expect rows(tab, label: "Workshops") == past.map(row => row.replace("AM", "AM Not recorded"))
  })
}

test "a link in a note doesn't push the party sizes off the printed roster" {
  play(() => {
    id = posted()
    _ = signed_up("ann", id, 2, note: "Care plan: https://example.com/{"a1B2".repeat(25)}")
    tab = signed_in("admin").open_tab("/desk/{id}")
    tab.resize(720, 960)  // A sheet of letter paper, less its margins.
    tab.set_printing(true)
    expect not tab.overflows_horizontally(css("html"))
  })
}

// A line of small text is about 20 pixels high.
fn is_on_one_line(tab: BrowserTab, address: Str) -> Bool {
  tab.bounding_box(css("small", text: address)).height < 30.0
}

test "a short address stays whole on the printed roster" {
  play(() => {
    id = posted()
    _ = signed_up("ann", id, 4)
    _ = signed_up("Priya", id, 5, note: "The children are 4, 7 and 9. We'll have a stroller.")
    tab = signed_in("admin").open_tab("/desk/{id}")
    tab.resize(720, 960)
    tab.set_printing(true)
    expect is_on_one_line(tab, "Priya@example.com")
    expect is_within_width(tab.bounding_box(css("td", text: "5")), 720)
    expect not tab.overflows_horizontally(css("html"))
  })
}

test "an everyday address stays whole on the roster, whatever is beside it" {
  set_time_limit(2m)
  play(() => {
    (id, note) = (posted(), each<Text>("", "Two toddlers. ".repeat(21), "W".repeat(300)))
    (seated, waiting) = ("marisol.ortega", "priya.raman")
    for name in [seated, waiting, "w".repeat(64)] { _ = signed_up(name, id, 4, note: note) }

    tab = signed_in("admin").open_tab("/desk/{id}")
    for (width, is_printing) in [(720, true), (680, true), (360, false), (800, false)] {
      tab.resize(width, 2_000)
      tab.set_printing(is_printing)
      expect [seated, waiting].all(name => is_on_one_line(tab, "{name}@example.com"))
      expect not tab.overflows_horizontally(css("html"))
    }
  })
}

test "the roster needs no scrolling sideways, from a phone up" {
  set_time_limit(2m)
  play(() => {
    full = full_workshop()
    drop_out(full.ann, full.id)
    _ = signed_up("w".repeat(64), full.id, 6, note: "W".repeat(300))
    tab = signed_in("admin").open_tab("/desk/{full.id}")
    expect widths_that_fail(tab, width => tables_fit(tab, width)) == []
  })
}

test "the desk needs no scrolling sideways, from a phone up" {
  set_time_limit(2m)
  play(() => {
    _ = full_workshop()
    long = Listing { ..sample_listing("W".repeat(100)), room: "W".repeat(80) }
    crowded = posted(seats: 500, listing: long)
    for name in ["ed", "flo", "gus"] { _ = signed_up(name, crowded, 500) }
    call_off(posted(listing: Listing {
      ..sample_listing("Intergenerational watercolors"),
      room: "Children's activity room",
    }))

    period = each("past", "upcoming")
    if period == "past" {
      wait_until("2027-03-06T10:05:00Z")
      _ = signed_in("admin").send(Server.door.check_in(crowded, 1))
      wait_until_end()
    }

    tab = signed_in("admin").open_tab("/desk?period={period}")
    tab.resize(1_200, 2_000)
    tab.click(css("th button", text: "Seats"))  // Its arrow takes room too.
    whole = rows(tab, label: "Workshops")
    expect whole.size == 3
    expect widths_that_fail(tab, width => {
      tab.bounding_boxes(css("td")).all(box => is_within_width(box, width))
        and not tab.overflows_horizontally(css("html, .desk-table"))
        and rows(tab, label: "Workshops") == whole
    }) == []
  })
}
