import test_tabs { css, open_tab }
import time
import server/scenarios { wait }
import ./main { play }
import ./posting { call_off, posted }
import ./workshop { Audience, sample_listing }

with scenarios, test_tabs

fn post_for(day: Int, title: Str, audience: Audience) -> Text {
  date = time.Date { year: 2027, month: 3, day }
  posted(seats: day, listing: Listing { ..sample_listing(title), date, audience })
}

test "a visitor is told when there are no workshops" {
  play(() => {
    expect open_tab("/").is_visible("No workshops are coming up yet.")
  })
}

test "workshops are listed soonest first, until they start" {
  play(() => {
    _ = (post_for(20, "Zines", :teens), post_for(2, "Puppets", :children))
    call_off(post_for(9, "Taxes", :adults))
    tab = open_tab("/")
    expect tab.texts(css(".poster h3")) == ["Puppets", "Taxes", "Zines"]
    expect tab.texts(css(".availability")) == ["2 seats free", "Canceled", "20 seats free"]
    expect tab.has_text(css(".poster", showing: "Puppets"), "Tuesday")

    tab.close()
    wait(25h)
    expect open_tab("/").texts(css(".poster h3")) == ["Taxes", "Zines"]
  })
}

test "a visitor searches, and narrows the list to an age" {
  play(() => {
    _ = (
      post_for(2, "Puppets", :children),
      post_for(3, "Zines", :teens),
      post_for(4, "Stars", :all_ages),
    )
    tab = open_tab("/")
    tab.click(css("button", text: "Teens"))
    expect tab.texts(css(".poster h3")) == ["Zines", "Stars"]
    tab.type("Search workshops", "star")
    expect tab.texts(css(".poster h3")) == ["Stars"]
    tab.type("Search workshops", "puppets")
    expect tab.is_visible("No workshops match that.")
  })
}
