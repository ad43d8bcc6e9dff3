import test_tabs { BrowserTab, css }
import time
import server/scenarios { anonymous, checkpoint, last_as_reply, wait }
import ../share/seating { Seats }
import ./catalog
import ./main { play }
import ./parties
import ./workshop { o_clock, sample_listing, sample_workshop }
import ./helpers/accounts { joined, sign_in_by_form, signed_in }
import ./helpers/clock { wait_until }
import ./helpers/patrons { any_limit, signed_up }
import ./helpers/screens { open_tab_in }
import ./helpers/workshops { edit_details, posted }

with scenarios

fn fill_in(tab: BrowserTab) {
  tab.type("Title", "Bookbinding")
  tab.type("Description", "Sew a notebook to take home.")
  tab.type("Room", "Maker Room")
  tab.type("Date", "2027-03-06")
  tab.type("Starts", "10:00")
  tab.type("Ends", "12:00")
  tab.type("Seats", "6")
  tab.type("Pass limit", "1")
  tab.type("Largest party", "")
}

fn upcoming_ids() -> List<Text> { anonymous().send(Server.catalog.upcoming()).map(it => it.id) }

test "an organizer posts a workshop once, even if the reply is lost" with test_tabs {
  play(() => {
    admin = signed_in("admin")
    tab = admin.open_tab("/desk/new")
    fill_in(tab)
    tab.set_network(each(:ok, :lost_reply(1)))
    tab.click("Post workshop")
    wait(20s)

    [id] = upcoming_ids() else panic("there should be one workshop")
    expect admin.send(Server.posting.details(id)) == Details {
      listing: sample_listing(),
      time_zone: "UTC",
      terms: Terms { seats: 6, pass_limit: 1 },
    }
  })
}

test "a mistake on the form is explained, and nothing is posted" with test_tabs {
  set_time_limit(2m)
  play(() => {
    tab = signed_in("admin").open_tab("/desk/new")
    mistakes = [
      ("Date", "2027-02-28", "That date and time have already passed."),
      ("Ends", "10:00", "It has to end after it starts."),
      ("Time zone", "Mars/Olympus", "That isn't a time zone that we know."),
      ("Seats", "0", "Enter a number from 1 to 500."),
      ("Pass limit", "21", "Enter a number from 0 to 20."),
      ("Largest party", "0", "Enter a number from 1 to 500."),
      ("Largest party", "501", "Enter a number from 1 to 500."),
    ]

    for (field, typed, message) in mistakes {
      tab.type("Time zone", "UTC")
      fill_in(tab)
      tab.type(field, typed)
      tab.click("Post workshop")
      expect tab.is_visible(message) and upcoming_ids().is_empty()
    }
  })
}

test "a workshop starts by the clock of the organizer who posted it" with test_tabs {
  play(() => {
    tab = open_tab_in("America/Chicago", "/desk/new")
    sign_in_by_form(tab, "admin", "a-password")
    fill_in(tab)
    tab.type("Date", "2027-03-01")
    tab.click("Post workshop")
    tab.close()

    // It's 09:00 in UTC, and 10:00 in Chicago is 16:00.
    wait(6h + 55m)
    expect upcoming_ids().size == 1
    wait(5m)
    expect upcoming_ids().is_empty()
  })
}

test "a new zone keeps the clock times, and moves the workshop" with test_tabs {
  set_time_limit(2m)
  play(() => {
    posting = open_tab_in("Europe/London", "/desk/new")
    sign_in_by_form(posting, "admin", "a-password")
    expect posting.value("Time zone") == "Europe/London"
    fill_in(posting)
    posting.click("Post workshop")
    posting.close()
    [id] = upcoming_ids() else panic("there should be one workshop")
    _ = signed_up("ann", id, 1)

    wait_until("2027-03-02T09:00:00Z")
    (editing, since) = (signed_in("admin").open_tab("/desk/{id}/edit"), checkpoint())
    expect editing.value("Time zone") == "Europe/London"
    editing.type("Time zone", "new york")
    editing.click("America/New_York")
    editing.click("Save changes")
    editing.close()
    wait(1m)
    [mail] = since.outgoing_calls("MAIL ann@example.com") else panic("Ann should get one mail")
    expect last_as_reply([mail]).body.lines()[..4] == [
      "This workshop's time or place has changed. Your party keeps its ticket.",
      "",
      "Bookbinding",
      "Saturday, March 6, 2027, 10:00 AM to 12:00 PM (America/New_York time)",
    ]

    for (viewer_zone, is_named) in [("Europe/London", true), ("America/New_York", false)] {
      tab = open_tab_in(viewer_zone, "/workshops/{id}")
      expect tab.has_text(css(".details"), "10:00")
      expect tab.has_text(css(".details"), "America/New_York") == is_named
      tab.close()
    }

    wait_until("2027-03-06T14:59:00Z")
    expect signed_up("bo", id, 1) succeeds
    wait_until("2027-03-06T15:00:00Z")
    expect signed_up("cy", id, 1) fails e and e.message.contains("already started")
  })
}

test "a zone is refused if it's unknown, or puts the start in the past" with test_tabs {
  play(() => {
    (admin, id) = (signed_in("admin"), posted())
    edit_details(id, it => { it.listing.date.day = 1 })
    tab = admin.open_tab("/desk/{id}/edit")
    mistakes = [
      ("Mars/Olympus", "That isn't a time zone that we know."),
      ("Asia/Tokyo", "That date and time have already passed."),
    ]

    for (typed, message) in mistakes {
      tab.type("Time zone", typed)
      tab.press("enter")
      expect tab.is_visible(message) and admin.send(Server.posting.details(id)).time_zone == "UTC"
    }
  })
}

fn start_in_chicago(year: Int, month: Int, day: Int, hour: Int) -> Text {
  listing = Listing {
    ..sample_listing(),
    date: time.Date { year, month, day },
    start_time: o_clock(hour),
  }

  "{start_of(listing, "America/Chicago", Moment.epoch())}"
}

test "a start is worked out rightly when the clocks change, and far in the future" {
  expect start_in_chicago(2027, 3, 14, 1) == "2027-03-14T07:00:00.000Z"
  expect start_in_chicago(2027, 3, 14, 2) fails e
    and e.message == "The clocks skip that time on that day."
  expect start_in_chicago(2027, 3, 14, 3) == "2027-03-14T08:00:00.000Z"
  expect start_in_chicago(2027, 11, 7, 1) == "2027-11-07T06:00:00.000Z"  // 1:00 comes twice.
  expect start_in_chicago(9999, 12, 31, 10) == "9999-12-31T16:00:00.000Z"
}

test "a start has to be in the future, in a zone that exists" {
  Workshop { listing, starts, .. } = sample_workshop()
  expect start_of(listing, "UTC", starts - 1ms) == starts
  expect start_of(listing, "UTC", starts) fails e and e.message.contains("already passed")
  expect start_of(listing, each("", "Mars/Olympus"), starts - 1h) fails e
    and e.message.contains("time zone")
}

test "a workshop that's moved closes at its new time" {
  play(() => {
    (sooner, later) = (posted(), posted())
    edit_details(sooner, it => { it.listing.date.day = 2 })
    edit_details(later, it => { it.listing.date.day = 9 })
    wait_until("2027-03-02T11:00:00Z")
    expect joined("ann").send(Server.parties.sign_up(sooner, any_limit, 1, "")) fails e
      and e.message.contains("already started")
    wait_until("2027-03-07T11:00:00Z")
    expect joined("bo").send(Server.parties.sign_up(later, any_limit, 1, "")) succeeds
    expect upcoming_ids() == [later]
  })
}

test "a copy has everything but the date" with test_tabs {
  play(() => {
    id = posted(seats: 9, time_zone: "Asia/Tokyo")
    tab = signed_in("admin").open_tab("/desk/new?copy_of={id}")
    expect ["Title", "Seats", "Time zone", "Date"].map(field => tab.value(field))
      == ["Bookbinding", "9", "Asia/Tokyo", ""]
    tab.type("Date", "2027-03-13")
    tab.click("Post workshop")
    expect upcoming_ids().size == 2
  })
}

test "the largest party starts at 8, or at the original's for a copy" with test_tabs {
  play(() => {
    tab = signed_in("admin").open_tab("/desk/new")
    expect tab.value("Largest party") == "8"
    tab.visit("/desk/new?copy_of={posted(largest_party: 3)}")
    expect tab.value("Largest party") == "3"
    tab.visit("/desk/new?copy_of={posted()}")
    expect tab.value("Largest party") == ""
  })
}

test "an organizer sets the largest party and clears it, and the history says so" with test_tabs {
  play(() => {
    (id, tab) = (posted(), signed_in("admin").open_tab("/"))
    for typed in ["500", "1", ""] {
      tab.visit("/desk/{id}/edit")
      tab.type("Largest party", typed)
      tab.click("Save changes")
    }

    tab.visit("/workshops/{id}")
    expect tab.texts(css(".entry p")).reversed() == [
      "An organizer changed the largest party to 500.",
      "An organizer changed the largest party to 1.",
      "An organizer allowed parties as large as the room.",
    ]
  })
}

test "the server itself refuses a largest party that's out of range" {
  play(() => {
    terms = Terms { seats: 30, pass_limit: 2, largest_party: 499 }
    var call = signed_in("admin")
      .new_call(Server.posting.post(Details { listing: sample_listing(), time_zone: "UTC", terms }))
    (sent, status) = each(("0", 400), ("501", 400), ("500", 200))
    call.body = call.body.replace("499", sent)
    expect call.send().status() == status
  })
}

test "one organizer's edit doesn't undo another's" with test_tabs {
  play(() => {
    (admin, id) = (signed_in("admin"), posted())
    original = admin.send(Server.posting.details(id))
    tab = admin.open_tab("/desk/{id}/edit")
    tab.type("Room", "Garden")
    tab.click("Save changes")

    late = Edit.of(original, Details { ..original, listing: sample_listing("Zines") })
    expect admin.send(Server.posting.update(id, late)) fails e and e.code == "changed_elsewhere"
    expect admin.send(Server.posting.cancel(id, Seen.of(original.listing))) fails e
      and e.code == "changed_elsewhere"
    expect admin.send(Server.posting.details(id)).listing
      == Listing { ..sample_listing(), room: "Garden" }
  })
}

test "a patron can't post, edit or cancel" {
  play(() => {
    (ann, id) = (joined("ann"), posted())
    saved = signed_in("admin").send(Server.posting.details(id))
    expect ann.send(Server.posting.post(saved)) fails e and e.kind is :forbidden
    expect ann.send(Server.posting.update(id, Edit.of(saved, saved))) fails e
      and e.kind is :forbidden
    expect ann.send(Server.posting.cancel(id, Seen.of(saved.listing))) fails e
      and e.kind is :forbidden
  })
}
