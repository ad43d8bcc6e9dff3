// A dialog scrolls to whatever it focuses, which can put its question out of sight.
import test_tabs { BrowserTab, css }
import server/scenarios { wait }
import ./door
import ./main { play }
import ./parties
import ./workshop { sample_listing }
import ./helpers/on_the_day { all_no_shows, make_last_call, organizer_at }
import ./helpers/patrons { any_limit }
import ./helpers/workshops { posted }

with scenarios, test_tabs

// A phone, a phone on its side, and a laptop.
const windows = [(360, 640), (640, 360), (1200, 700)]

// Presses these to open a dialog, and returns the windows in which it isn't at its top.
fn opens_scrolled(tab: BrowserTab, buttons: [Str]) -> List<(Int, Int)> {
  windows.filter(((width, height)) => {
    tab.resize(width, height)
    for button in buttons { tab.click(button) }
    (frame, heading) = (tab.bounding_box(css("dialog")), tab.bounding_box(css("dialog h2")))
    tab.press("escape")
    wait(1s)
    frame.y < 0.0 or heading.y < frame.y
  })
}

test "last call's question opens at its top, however long its lists are" {
  set_time_limit(2m)
  play(() => {
    (_, tab) = all_no_shows(each(1, 4, 30))
    expect opens_scrolled(tab, ["Last call"]) == []
  })
}

test "the other questions open at their tops, with the longest names" {
  set_time_limit(5m)
  play(() => {
    (absent, waiting) = ("M".repeat(100), "W".repeat(100))
    id = posted(listing: sample_listing(waiting))
    olga = organizer_at("09:30")
    olga.send(Server.parties.sign_up(id, any_limit, 2, "Mine"))
    for name in [absent, "Flo", waiting] { _ = olga.send(Server.door.add_walk_in(id, name, 4)) }

    tab = olga.open_tab("/workshops/{id}")
    for button in ["Change size", "Give up our seats", "Edit note", "Delete note"] {
      expect opens_scrolled(tab, [button]) == []
    }

    tab.visit("/desk/{id}")
    expect opens_scrolled(tab, ["More", "Cancel workshop"]) == []

    olga.send(Server.door.undo_check_in(id, 2))
    make_last_call(organizer_at("10:05"), id)
    tab.visit("/desk/{id}/door")
    for button in [
      "Add a walk-in",
      "Check in {absent}",
      "Add chairs for {waiting}",
      "Remove {waiting}",
    ] {
      expect opens_scrolled(tab, [button]) == []
    }
  })
}
