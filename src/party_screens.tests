// What a patron sees and does on a workshop's screen.
import test_tabs { BrowserTab, css, open_tab }
import server/scenarios { TestClient, wait }
import ../share/stage { Stage }
import ./main { play }
import ./parties
import ./workshop { Listing, o_clock, sample_listing }
import ./helpers/accounts { join_by_form, joined, signed_in }
import ./helpers/clock { wait_until_end, wait_until_start }
import ./helpers/patrons { any_limit, change_size, drop_out, place_of, signed_up }
import ./helpers/results { notes_in, roster, sizes_in }
import ./helpers/screens { ticket }
import ./helpers/workshops { call_off, edit_details, full_workshop, posted, workshop_with }

with scenarios, test_tabs

const size_field = "How many are coming, counting you?"

fn open_workshop(patron: TestClient, id: Str) -> BrowserTab { patron.open_tab("/workshops/{id}") }

fn forecast_for(tab: BrowserTab, size: Int) -> Text {
  tab.type(size_field, "{size}")
  wait(1s)
  tab.texts(css(".forecast")).join("")
}

test "a visitor joins from a workshop's screen, and signs up a family" {
  play(() => {
    id = posted()
    tab = open_tab("/workshops/{id}")
    tab.click("Sign in to get seats")
    join_by_form(tab, "ann")
    for button in ["One more", "One more", "One more", "One fewer"] { tab.click(button) }
    tab.set_network(each(:ok, :lost_reply(1)))
    tab.click("Sign up")
    wait(20s)
    expect ticket(tab) == ["You're in"] and tab.is_visible("Party of 3 · Ticket 1")
    expect sizes_in(id) == ([3], [])
  })
}

test "a patron is told where each size would put them" {
  play(() => {
    id = posted(seats: 6, pass_limit: 1)
    _ = signed_up("ann", id, 3)
    tab = open_workshop(joined("ed"), id)
    expect forecast_for(tab, 3) == "There's room. You'd be in right away."
    _ = signed_up("bo", id, 4)
    expect forecast_for(tab, 2) == "You'd be in right away, passing 1 larger party."
    expect tab.texts(css("option")) == ["1", "2", "3", "4", "5", "6"]
    expect forecast_for(tab, 4) == "You'd be 2nd in line."
    tab.click("Join the line")
    expect ticket(tab) == ["You're 2nd in line", "0 of 1", "0 of 4"]
  })
}

test "a family watches its passes run out, its seats add up, and then gets in" {
  play(() => {
    full = full_workshop(pass_limit: 2)
    (ed, tab) = (signed_up("ed", full.id, 1), open_workshop(full.cy, full.id))
    expect ticket(tab) == ["You're 1st in line", "0 of 2", "0 of 5"]

    drop_out(full.bo, full.id)
    expect ticket(tab) == ["You're 1st in line", "1 of 2", "0 of 5"]
    expect tab.has_text(css(".outlook"), "may pass you 1 more time.")

    drop_out(full.ann, full.id)
    expect ticket(tab) == ["You're 1st in line", "2 of 2", "3 of 5"]
    expect tab.has_text(css(".outlook"), "you need 2 more seats.")

    drop_out(ed, full.id)
    expect ticket(tab) == ["You're 1st in line", "2 of 2", "4 of 5"]
    change_size(full.di, full.id, 1)
    expect ticket(tab) == ["You're in"]
  })
}

test "with a limit of 0, the screens say that nobody is passed" {
  play(() => {
    id = workshop_with([6, 5, 2], pass_limit: 0)
    tab = signed_in("cy").open_tab("/")
    expect tab.texts(css(".availability")) == ["Full · 2 parties waiting"]
    tab.click("Bookbinding")
    expect tab.is_visible("Nobody is passed. Seats are saved for whoever is first in line.")
    expect ticket(tab) == ["You're 2nd in line", "0 of 0", "0 of 2"]
    expect tab.texts(css(".outlook")) == [
      "Nobody can pass you now. Seats are being saved for a party ahead of you first. We'll email you if you get in.",
    ]
  })
}

test "with a limit of 2, the screens give the free seats and the promise" {
  play(() => {
    _ = workshop_with([6, 5], pass_limit: 2)
    tab = open_tab("/")
    expect tab.texts(css(".availability")) == ["4 seats free · 1 party waiting"]
    tab.click("Bookbinding")
    expect tab.is_visible(
      "A waiting party is passed at most twice. After that, seats are saved for it."
    )
  })
}

test "of two people who both see the last seats as free, the slower one waits" {
  play(() => {
    id = posted(seats: 1)
    (ann, bo) = (open_workshop(joined("ann"), id), open_workshop(joined("bo"), id))
    bo.set_network(:late_request(1s))
    bo.click("Sign up")
    ann.click("Sign up")
    wait(5s)
    expect ticket(ann) == ["You're in"] and ticket(bo)[0] == "You're 1st in line"
  })
}

test "a patron is asked before they give up their seats" {
  play(() => {
    full = full_workshop()
    tab = open_workshop(full.ann, full.id)
    tab.click("Give up our seats")
    tab.click("Stay")
    expect sizes_in(full.id) == ([4, 2], [5, 2])
    tab.click("Give up our seats")
    tab.click("Leave")
    expect sizes_in(full.id) == ([2, 2], [5])
    expect tab.is_visible("You're off the list. Thanks for letting us know.")
  })
}

test "a canceled workshop says so, and offers nothing to press but Delete note" {
  play(() => {
    full = full_workshop()
    tab = open_workshop(full.cy, full.id)
    expect tab.is_visible("Leave the line")
    call_off(full.id)
    wait(2s)
    expect tab.is_visible("This workshop has been canceled.")
    expect tab.texts(css(".party"))
      == ["Your party of 5 was still waiting One wheelchair Delete note"]
    expect open_workshop(full.di, full.id).texts(css(".party"))
      == ["Your party of 2 was still waiting"]
  })
}

test "a waiting party keeps its place if it shrinks, and goes to the back if it grows" {
  play(() => {
    full = full_workshop()
    tab = open_workshop(full.cy, full.id)
    tab.click("Change size")
    expect forecast_for(tab, 3) == "You'd be 1st in line."
    tab.click("Save size")
    expect ticket(tab) == ["You're 1st in line", "0 of 1", "0 of 3"]

    tab.click("Change size")
    expect forecast_for(tab, 4) == "You'd be 2nd in line."
    tab.click("Save size")
    expect ticket(tab) == ["You're 2nd in line", "0 of 1", "0 of 4"]
  })
}

test "a seated party has to agree before growing costs it its seats" {
  play(() => {
    full = full_workshop()
    tab = open_workshop(full.bo, full.id)
    tab.click("Change size")
    expect forecast_for(tab, 3) == "You'd be 2nd in line." and tab.is_disabled("Save size")
    tab.click("Give up our 2 seats and wait")
    tab.click("Save size")
    expect ticket(tab) == ["You're 2nd in line", "0 of 1", "0 of 3"]
  })
}

const agreement = "Give up our 4 seats and wait"

// Of 10 seats, Ann has 4 and Bo has 5. Ann has picked 6, and ticked the box.
fn agreed_at_six() -> (Text, BrowserTab) {
  id = workshop_with([4, 5])
  tab = open_workshop(signed_in("ann"), id)
  tab.click("Change size")
  expect forecast_for(tab, 6) == "You'd be 1st in line."
  tab.click(agreement)
  (id, tab)
}

test "a tick for one size doesn't come back for another when the last seat goes" {
  play(() => {
    (id, tab) = agreed_at_six()
    expect forecast_for(tab, 5) == "There's room. You'd be in right away."
    _ = signed_up("cy", id, 1)
    wait(2s)
    expect not tab.is_checked(agreement) and tab.is_disabled("Save size")
    tab.press_in(agreement, "enter")
    expect roster(id) == ["1 ann4 seated", "2 bo5 seated", "3 cy1 seated"]

    for button in [agreement, "Save size"] { tab.click(button) }
    expect roster(id) == ["2 bo5 seated", "3 cy1 seated", "4 ann5 waiting"]
  })
}

test "a new size clears the tick, and going back doesn't restore it" {
  play(() => {
    (id, tab) = agreed_at_six()
    for size in [7, 6] {
      expect forecast_for(tab, size) == "You'd be 1st in line." and not tab.is_checked(agreement)
    }

    expect forecast_for(tab, 5) == "There's room. You'd be in right away."
    expect not tab.is_visible(agreement)
    tab.click("Save size")
    expect roster(id) == ["2 bo5 seated", "3 ann5 seated"]
  })
}

// A party of 5 fits unless Cy has the last seat, and a larger one never does.
type Larger = Int where 5 <= it <= 7
type Wavering = pick(Larger) | tap_box | cy_comes_or_goes | reopen(Larger) | reload(Larger)
type Waverings = List<Wavering> where it.size <= 10

test "whatever comes before Save size, a party only waits at a size that it has just agreed to" (
  steps: Waverings,
) {
  set_time_limit(2m)
  play(() => {
    ((id, tab), ann, cy) = (agreed_at_six(), signed_in("ann"), joined("cy"))
    var size = 6, has_cy = false, has_agreed = true
    for step in steps {
      match step {
        :pick(picked) => (size, has_agreed) = (picked, has_agreed and picked == size)
        :reopen(picked) | :reload(picked) => {
          if step is :reload(_) { tab.reload() } else { tab.click("Cancel") }
          tab.click("Change size")
          (size, has_agreed) = (picked, false)
        }
        :tap_box => if tab.is_visible(agreement) {
          tab.click(agreement)
          has_agreed = not has_agreed
        }
        :cy_comes_or_goes => {
          if has_cy {
            drop_out(cy, id)
          } else {
            cy.send(Server.parties.sign_up(id, any_limit, 1, ""))
          }

          has_cy = not has_cy
        }
      }

      if tab.value(size_field) != "{size}" { tab.type(size_field, "{size}") }
      wait(2s)
      if size == 5 and not has_cy {
        expect not tab.is_visible(agreement)
        has_agreed = false
      } else {
        expect tab.is_checked(agreement) == has_agreed
      }
    }

    if tab.is_enabled("Save size") { tab.click("Save size") }
    place = place_of(ann, id)
    if size == 5 and not has_cy {
      expect place.size == 5 and place.is_seated()
    } else if has_agreed {
      expect place.size == size and not place.is_seated()
    } else {
      expect (place.ticket, place.size) == (1, 4) and place.is_seated()
    }
  })
}

test "a party keeps its seats if the room to grow goes while its change is on the way" {
  play(() => {
    id = posted()
    tab = open_workshop(signed_up("ann", id, 4), id)
    tab.click("Change size")
    expect forecast_for(tab, 6) == "There's room. You'd be in right away."
    tab.set_network(:late_request(5s))
    tab.click("Save size")
    _ = signed_up("bo", id, 1)
    wait(15s)
    expect tab.has_text(css("dialog"), "You still have your seats.")
      and sizes_in(id) == ([4, 1], [])
  })
}

test "a patron leaves a note, and changes it without losing their ticket" {
  play(() => {
    tab = open_workshop(joined("ann"), posted())
    promise = "We delete it 30 days after the workshop ends. You can delete it sooner."
    expect tab.is_visible(promise)
    tab.type("Note for the organizers", "Left-handed")
    tab.click("Sign up")
    expect tab.texts(css("q")) == ["Left-handed"]
    tab.click("Edit note")
    expect tab.is_visible(promise)
    tab.type("Note for the organizers", "Hard of hearing")
    tab.click("Save note")
    expect tab.texts(css("q")) == ["Hard of hearing"] and tab.is_visible("Party of 1 · Ticket 1")
  })
}

test "a note can have 300 characters, however many bytes they take, and no more" {
  play(() => {
    id = workshop_with([])
    tab = open_workshop(joined("ann"), id)
    tab.type("Note for the organizers", "é".repeat(301))
    tab.click("Sign up")
    expect tab.is_visible("Keep the note to 300 characters.") and roster(id).is_empty()
    tab.type("Note for the organizers", "é".repeat(300))
    tab.click("Sign up")
    expect roster(id) == ["1 ann1 seated"] and notes_in(id) == ["é".repeat(300)]
  })
}

test "a patron deletes their note, even once the workshop has closed" (stage: Stage) {
  play(() => {
    id = posted()
    _ = (signed_up("ann", id, 2, note: "Deaf"), signed_up("bo", id, 2, note: "Late"))
    if stage is :started { wait_until_start() }
    if stage is :ended { wait_until_end() }
    if stage is :canceled { call_off(id) }

    tab = open_workshop(signed_in("ann"), id)
    expect tab.is_visible("Edit note") == (stage is :open)
    tab.click("Delete note")
    tab.click("Delete")
    expect tab.count(css("q")) == 0 and not tab.is_visible("Delete note")
    expect notes_in(id) == ["", "Late"] and sizes_in(id) == ([2, 2], [])
  })
}

test "once a workshop has started, its page lets a party shrink or leave, but not grow" {
  play(() => {
    id = full_workshop().id
    wait_until_start()
    tab = signed_in("ann").open_tab("/my-seats")
    expect tab.texts(css("h2, .standing")) == ["Your party of 4 is in"]
    tab.click("Bookbinding")
    tab.click("Change size")
    expect tab.is_disabled("One more")
    for button in ["One fewer", "Save size"] { tab.click(button) }
    expect sizes_in(id) == ([3, 2], [5, 2])
    tab.click("Give up our seats")
    expect tab.is_visible("The workshop has started, so you can't sign up again.")
    tab.click("Leave")
    expect sizes_in(id) == ([2, 2], [5]) and tab.is_visible("Sign-up is closed")
  })
}

test "a patron sees how each of their own parties stands" {
  play(() => {
    (full, _) = (full_workshop(), posted(listing: sample_listing("Taxes")))
    zines = posted(listing: Listing { ..sample_listing("Zines"), start_time: o_clock(9) })
    full.cy.send(Server.parties.sign_up(zines, any_limit, 2, ""))
    drop_out(full.ann, full.id)

    tab = full.cy.open_tab("/my-seats")
    expect tab.texts(css("h2, h3")) == ["Zines", "Bookbinding"]
    expect tab.texts(css(".standing")) == [
      "Your party of 2 is in",
      "Your party of 5 is 1st in line Passed 1 of 1 · 2 of 5 seats saved",
    ]

    call_off(zines)
    wait(2s)
    expect tab.texts(css("h2, h3")) == ["Bookbinding", "Past and canceled", "Zines"]
    expect full.ann.open_tab("/my-seats").is_visible("Find a workshop")
  })
}

test "a party at the limit that grows keeps its passes, and is told that others go first" {
  play(() => {
    full = full_workshop()
    drop_out(full.ann, full.id)
    _ = signed_up("ed", full.id, 3)
    tab = open_workshop(full.cy, full.id)
    expect not tab.has_text(css(".outlook"), "still goes first")

    tab.click("Change size")
    expect forecast_for(tab, 2) == "There's room. You'd be in right away."
    expect forecast_for(tab, 6) == "You'd be 2nd in line, with 2 of 6 seats saved."
    tab.click("Save size")
    expect ticket(tab) == ["You're 2nd in line", "1 of 1", "2 of 6"]
    expect tab.has_text(css(".outlook"), "still goes first")
  })
}

test "a party isn't put in line if the limit is raised while its sign-up is on the way" {
  play(() => {
    id = posted(seats: 1, pass_limit: 1)
    (_, tab) = (signed_up("ann", id, 1), open_workshop(joined("bo"), id))
    tab.set_network(:late_request(5s))
    tab.click("Join the line")
    edit_details(id, it => { it.terms.pass_limit = 20 })
    wait(15s)
    expect sizes_in(id) == ([1], [])
    expect tab.has_text(css(".party"), "can now be passed 20 times")

    tab.set_network(:ok)
    tab.click("Join the line")
    expect ticket(tab) == ["You're 1st in line", "0 of 20", "0 of 1"]
  })
}

test "a party keeps its seats if the limit is raised while it's giving them up to grow" {
  play(() => {
    id = posted(seats: 6, pass_limit: 1)
    (_, tab) = (signed_up("ann", id, 4), open_workshop(signed_up("bo", id, 2), id))
    tab.click("Change size")
    expect forecast_for(tab, 3) == "You'd be 1st in line."
    tab.click("Give up our 2 seats and wait")
    tab.set_network(:late_request(5s))
    tab.click("Save size")
    edit_details(id, it => { it.terms.pass_limit = 20 })
    wait(15s)
    expect sizes_in(id) == ([4, 2], [])
    expect tab.has_text(css("dialog"), "can now be passed 20 times")
  })
}

test "a patron sees the largest party first, and is only offered the sizes that it allows" {
  play(() => {
    id = posted(seats: 6, largest_party: 8)
    tab = open_workshop(joined("ann"), id)
    expect tab.is_visible("This workshop takes parties of up to 6.")

    edit_details(id, it => { it.terms.largest_party = 3 })
    wait(2s)
    expect tab.is_visible("This workshop takes parties of up to 3.")
    expect tab.texts(css("option")) == ["1", "2", "3"]
    tab.type(size_field, "3")
    expect tab.is_disabled("One more")
  })
}

test "a party that's over the largest is offered every smaller size, and no larger one" {
  play(() => {
    full = full_workshop()
    edit_details(full.id, it => { it.terms.largest_party = 2 })
    tab = open_workshop(full.cy, full.id)
    tab.click("Change size")
    expect tab.is_visible("This workshop takes parties of up to 2.")
    expect tab.texts(css("option")) == ["1", "2", "3", "4", "5"] and tab.is_disabled("One more")
    expect forecast_for(tab, 4) == "You'd be 1st in line."
    tab.click("Save size")
    expect tab.is_visible("Party of 4 · Ticket 3")
  })
}
