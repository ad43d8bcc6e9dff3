import test_tabs { BrowserTab, css, open_tab }
import time
import server/scenarios { wait }
import ./main { play }
import ./workshop { Audience, sample_listing }
import ./helpers/clock { wait_until }
import ./helpers/patrons { change_size, drop_out, signed_up }
import ./helpers/workshops { call_off, full_workshop, posted }

with scenarios, test_tabs

fn post_for(day: Int, title: Str, audience: Audience) -> Text {
  date = time.Date { year: 2027, month: 3, day }
  posted(seats: day, listing: Listing { ..sample_listing(title), date, audience })
}

test "a visitor is told when there are no workshops" {
  play(() => {
    expect open_tab("/").is_visible("No workshops are coming up yet.")
  })
}

test "workshops are listed soonest first, until they start" {
  play(() => {
    _ = (post_for(20, "Zines", :teens), post_for(2, "Puppets", :children))
    call_off(post_for(9, "Taxes", :adults))
    tab = open_tab("/")
    expect tab.texts(css(".poster h3")) == ["Puppets", "Taxes", "Zines"]
    expect tab.texts(css(".availability")) == ["2 seats free", "Canceled", "20 seats free"]
    expect tab.has_text(css(".poster", showing: "Puppets"), "Tuesday")

    tab.close()
    wait_until("2027-03-02T10:00:00Z")
    expect open_tab("/").texts(css(".poster h3")) == ["Taxes", "Zines"]
  })
}

test "a visitor searches, and narrows the list to an age" {
  play(() => {
    _ = (
      post_for(2, "Puppets", :children),
      post_for(3, "Zines", :teens),
      post_for(4, "Stars", :all_ages),
    )
    tab = open_tab("/")
    tab.click(css("button", text: "Teens"))
    expect tab.texts(css(".poster h3")) == ["Zines", "Stars"]
    tab.type("Search workshops", "star")
    expect tab.texts(css(".poster h3")) == ["Stars"]
    tab.type("Search workshops", "puppets")
    expect tab.is_visible("No workshops match that.")
  })
}

// Counts the seats that are drawn as taken, saved and free, and checks the legend against them.
pub fn drawn_seats(tab: BrowserTab) -> (Int, Int, Int) {
  taken = tab.count(css(".taken .seat"))
  saved = tab.count(css(".saved .seat"))
  free = tab.count(css(".free .seat"))
  expect tab.texts(css(".legend li"))[..3] == ["{taken} taken", "{saved} saved", "{free} free"]
  (taken, saved, free)
}

test "a visitor watches the seats and the line as they change" {
  play(() => {
    full = full_workshop()
    tab = open_tab("/")
    expect tab.texts(css(".availability")) == ["Full · 2 parties waiting"]
    tab.click("Bookbinding")
    expect drawn_seats(tab) == (6, 0, 0)

    change_size(full.ann, full.id, 3)
    wait(2s)
    expect drawn_seats(tab) == (5, 0, 1)
    expect tab.texts(css(".line li"))
      == ["1st Party of 5 Ticket 3 Passed 0 of 1", "2nd Party of 2 Ticket 4 Passed 0 of 1"]

    drop_out(full.ann, full.id)
    _ = signed_up("ed", full.id, 1)
    wait(2s)
    expect drawn_seats(tab) == (4, 2, 0)
    expect (
      tab.count(css(".pip")),
      tab.count(css("li:first-child .pip.used")),
      tab.count(css(".pip.used")),
    ) == (2, 1, 1)
    expect tab.texts(css(".line li")) == [
      "1st Party of 5 Ticket 3 2 of 5 seats saved Passed 1 of 1",
      "2nd Party of 1 Ticket 5 Passed 0 of 1",
    ]
  })
}

test "a patron's own seats and place are marked" {
  play(() => {
    full = full_workshop()
    expect full.bo.open_tab("/workshops/{full.id}").count(css(".mine .seat")) == 2
    expect full.di.open_tab("/workshops/{full.id}").texts(css(".line strong"))
      == ["Party of 5", "Your party of 2"]
  })
}

test "the example shows what its captions say" {
  play(() => {
    tab = open_tab("/how-it-works")
    story = [
      ((8, 0, 0), "Passed 0 of 2"),
      ((8, 0, 0), "Passed 1 of 2"),
      ((8, 0, 0), "0 of 5 seats saved Passed 2 of 2"),
      ((5, 3, 0), "3 of 5 seats saved Passed 2 of 2"),
    ]

    for (seats, standing) in story {
      expect drawn_seats(tab) == seats
      expect tab.texts(css("li.mine")) == ["1st Your party of 5 Ticket 5 {standing}"]
      tab.click("Next")
    }

    expect tab.count(css(".mine .seat")) == 5 and tab.is_visible("Start over")
  })
}
