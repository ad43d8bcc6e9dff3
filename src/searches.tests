// Each search finds things by the words that its screen shows.
import test_tabs { BrowserTab, css, open_tab }
import time
import server/scenarios { wait }
import ./door
import ./main { play }
import ./people
import ./workshop { Listing, o_clock, sample_listing }
import ./helpers/accounts { sign_in_by_form, signed_in }
import ./helpers/on_the_day { organizer_at }
import ./helpers/patrons { signed_up }
import ./helpers/screens { open_tab_in }
import ./helpers/workshops { posted, workshop_with }

with scenarios, test_tabs

// Types in the screen's search box, and returns what's then shown of these elements.
fn found(tab: BrowserTab, selector: Str, search: Str) -> List<Text> {
  tab.type(css("input[type=search]"), search)
  wait(1s)
  tab.texts(css(selector))
}

test "the door finds a name that was entered with two spaces" {
  play(() => {
    id = workshop_with([])
    _ = signed_up("bo", id, 4)
    olga = organizer_at("10:05")
    _ = olga.send(Server.door.add_walk_in(id, "Mary  Ann Lee", 1))
    tab = olga.open_tab("/desk/{id}/door")
    for search in ["Mary Ann", "Mary  Ann", "ann  lee", "2"] {
      expect found(tab, ".person", search) == ["Mary Ann Lee Walk-in Checked in Undo"]
    }

    expect found(tab, ".person", "MaryAnn") == [] and tab.is_visible("No party matches that.")
  })
}

test "the public list and the Desk find a title that was entered with two spaces" {
  play(() => {
    for title in ["Sock  Puppet Theater", "Zines"] { _ = posted(listing: sample_listing(title)) }
    (list, desk) = (open_tab("/"), signed_in("admin").open_tab("/desk"))
    for search in ["Sock Puppet", "Puppet  Theater"] {
      expect found(list, ".poster h3", search) == ["Sock Puppet Theater"]
      expect found(desk, ".row-link", search) == ["Sock Puppet Theater"]
    }
  })
}

// Each of these looks like a space between two words.
const gaps: [Str] = [" ", "   ", "\u{a0}", " \u{3000} "]

test "every search finds the same, however its words were spaced when entered or typed" {
  set_time_limit(2m)
  play(() => {
    name = " Mary Ann Lee".replace(" ", gaps[each(0..gaps.size)])
    id = posted(listing: sample_listing(name))
    _ = posted(listing: sample_listing("Annie Lee"))
    olga = organizer_at("09:30")
    for walk_in in [name, "Annie Lee"] { _ = olga.send(Server.door.add_walk_in(id, walk_in, 1)) }
    olga.send(Server.people.invite(name, "guest@example.com", :patron))

    tab = olga.open_tab("/")
    screens: [(Text, Str)] = [
      ("/", ".poster h3"),
      ("/desk", ".row-link"),
      ("/desk/{id}/door", ".person"),
      ("/people", "td:first-child"),
    ]

    for (address, selector) in screens {
      tab.visit(address)
      for gap in gaps {
        shown = found(tab, selector, " Mary Ann Lee ".replace(" ", gap))
        expect shown.map(it => it.contains("Mary")) == [true]
      }

      expect found(tab, selector, "MaryAnn") == []
    }

    tab.visit("/desk/new")
    for gap in gaps {
      tab.type("Time zone", " port of spain ".replace(" ", gap))
      expect tab.texts(css("[role=option]")) == ["America/Port_of_Spain"]
    }
  })
}

// Posts a workshop with 12 seats, for this day of March and this hour in its own zone.
fn post_in(time_zone: Str, day: Int, hour: Int) {
  date = time.Date { year: 2027, month: 3, day }
  start_time = o_clock(hour)
  listing = Listing { ..sample_listing(), date, start_time, end_time: start_time.plus(30m) }
  _ = posted(seats: 12, listing: listing, time_zone: time_zone)
}

fn desk_in(time_zone: Str) -> BrowserTab {
  tab = open_tab_in(time_zone, "/desk")
  sign_in_by_form(tab, "admin", "a-password")
  tab
}

test "the Desk finds a workshop in Sydney or Honolulu by the date in its row, and not the next" {
  set_time_limit(2m)
  play(() => {
    (zone, hour, shown) = each<(Text, Int, Text)>(
      ("Australia/Sydney", 14, "Mar 15, 2027, 2:00 PM"),
      ("Pacific/Honolulu", 9, "Mar 15, 2027, 9:00 AM"),
    )
    post_in(zone, 15, hour)
    tab = desk_in(each("Australia/Sydney", "Pacific/Honolulu", "UTC"))
    expect found(tab, "td.desk-when", "Mar 15") == [shown]
    for search in ["Mar 14", "Mar 16"] { expect found(tab, "td.desk-when", search) == [] }
  })
}

// These include the two that are farthest from UTC.
const zones: [Str] = ["Pacific/Pago_Pago", "UTC", "Asia/Kolkata", "Pacific/Kiritimati"]

test "in any zone and at any hour, a day finds just the Desk's rows that show it, in order of time" {
  set_time_limit(2m)
  play(() => {
    days = [13, 14, 15, 16]
    for i, zone in zones {
      for hour in [23, 0, 14, 9] { post_in(zone, days[i], hour) }
    }

    tab = desk_in(zones[each(0..zones.size)])
    tab.click(css("th button", text: "When"))
    for day in days {
      shown =
        ["12:00 AM", "9:00 AM", "2:00 PM", "11:00 PM"].map(it => Text("Mar {day}, 2027, {it}"))
      for search in ["Mar {day}", "Mar {day}, 2027"] {
        expect found(tab, "td.desk-when", search) == shown
      }
    }

    tab.click(css("th button", text: "When"))
    expect tab.texts(css("td.desk-when span + span"))
      == ["11:00 PM", "2:00 PM", "9:00 AM", "12:00 AM"]

    // An hour isn't taken for a day.
    for day in [9, 11, 17, 23] { expect found(tab, "td.desk-when", "Mar {day}") == [] }
  })
}

test "the Desk doesn't take a month's number for a day" {
  play(() => {
    post_in("UTC", 15, 10)
    expect found(desk_in("UTC"), "td.desk-when", "Mar 3") == []
  })
}
