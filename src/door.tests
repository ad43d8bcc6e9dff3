// What the server does at the door. door_screens.tests has what people see of it.
import calls { Seen }
import sim
import server/scenarios { TestClient, anonymous, kill, set_peer, start, stored_rows }
import ./catalog
import ./desk
import ./main { play }
import ./parties
import ./turnout { Turnout }
import ./workshop { Listing, o_clock, sample_listing }
import ./helpers/accounts { invited, signed_in }
import ./helpers/clock { wait_until }
import ./helpers/on_the_day {
  check_in_all, last_call_shown, make_last_call, organizer_at, saving_for_cy, two_chairs_short,
  without_bo_and_cy,
}
import ./helpers/patrons { any_limit, booking_of, change_size, drop_out, signed_up }
import ./helpers/races { race }
import ./helpers/results { mail_after, notes_in, roster, seats_in }
import ./helpers/workshops { call_off, edit_details, posted, workshop_with }

with scenarios

fn public_view(viewer: TestClient, id: Str) -> (catalog.Poster, catalog.History) {
  (viewer.send(Server.catalog.one(id)), viewer.send(Server.catalog.history(id, "")))
}

test "the door opens an hour before the start, and closes at the end" {
  play(() => {
    id = workshop_with([4, 6, 5], notes: ["Stroller"])
    expect organizer_at("08:59").send(Server.door.check_in(id, 1)) fails e
      and e.message == "The door opens an hour before the start."
    (olga, ann, bo) = (organizer_at("09:00"), signed_in("ann"), signed_in("bo"))
    expect ann.send(Server.door.check_in(id, 1)) fails e and e.kind is :forbidden
    check_in_all(olga, id, [1])
    expect ann.send(Server.catalog.one(id)).board.am_checked_in

    outsiders = [bo, anonymous()]
    shown = outsiders.map(it => public_view(it, id))
    check_in_all(olga, id, [3])
    expect roster(id) == ["1 ann4 seated, here", "2 bo6 seated", "3 cy5 waiting, here"]
    expect outsiders.map(it => public_view(it, id)) == shown
    olga.send(Server.door.undo_check_in(id, 3))
    expect roster(id) == ["1 ann4 seated, here", "2 bo6 seated", "3 cy5 waiting"]

    expect organizer_at("09:59").send(Server.door.status(id)).last_call is none
    calling = Server.door.call_last(id, Seen.of(LastCall { absent: [2, 3], seated: [] }))
    expect olga.send(calling) fails e and e.message == "Last call has to wait until the start."

    _ = organizer_at("10:05")
    expect signed_up("di", id, 1) fails e and e.message.contains("already started")
    expect change_size(ann, id, 5) fails e and e.message.contains("already started")
    change_size(bo, id, 1)
    final: List<Text> = ["1 ann4 seated, here", "2 bo1 seated", "3 cy5 seated"]
    expect roster(id) == final

    _ = organizer_at("11:00")
    too_late = [
      olga.post_call(Server.door.check_in(id, 2)),
      olga.post_call(Server.door.undo_check_in(id, 1)),
      olga.post_call(calling),
      olga.post_call(Server.door.add_walk_in(id, "Flo", 1)),
      olga.post_call(Server.desk.remove(id, booking_of(ann, id))),
      ann.post_call(Server.parties.resize(id, any_limit, booking_of(ann, id), 3, false)),
      ann.post_call(Server.parties.leave(id, booking_of(ann, id))),
    ]
    expect too_late.all(reply => reply.status() == 400 and reply.body.contains("has ended"))
    ann.send(Server.parties.delete_note(id, Seen.of("Stroller")))
    expect roster(id) == final and ann.send(Server.parties.my_note(id)) == ""
  })
}

test "a canceled workshop's door never opens" {
  play(() => {
    id = workshop_with([4])
    call_off(id)
    expect organizer_at(each("09:30", "10:05")).send(Server.door.check_in(id, 1)) fails e
      and e.message == "This workshop has been canceled."
  })
}

test "a check-in survives a change of size, but not leaving" {
  play(() => {
    id = workshop_with([4])
    (olga, ann) = (organizer_at("09:30"), signed_in("ann"))
    check_in_all(olga, id, [1, 1])
    for size in [3, 5] { change_size(ann, id, size) }
    expect roster(id) == ["2 ann5 seated, here"]
    expect olga.send(Server.door.undo_check_in(id, 1)) fails e and e.message.contains("new ticket")
    drop_out(ann, id)
    ann.send(Server.parties.sign_up(id, any_limit, 2, ""))
    expect roster(id) == ["3 ann2 seated"]
  })
}

type Move = start | date | zone

test "a new start, date or zone clears the check-ins, and no other edit does" (move: Move) {
  play(() => {
    id = workshop_with([4])
    check_in_all(organizer_at("09:30"), id, [1])
    edit_details(id, it => { it.listing.room = "Garden" })
    edit_details(id, it => { it.listing.end_time.minute = 30 })
    edit_details(id, it => { it.terms.seats = 12 })
    expect roster(id) == ["1 ann4 seated, here"]

    edit_details(id, it => {
      it.terms.largest_party = 3
      match move {
        :start => it.listing.start_time.minute = 15
        :date => it.listing.date.day = 7
        :zone => it.time_zone = "Europe/London"
      }
    })

    expect roster(id) == ["1 ann4 seated"]
    expect organizer_at("11:45").send(Server.desk.attendance(id)) is none
    expect roster(id) == ["1 ann4 seated"]
  })
}

test "last call gives a no-show's seats to those who have come" {
  play(() => {
    (id, olga) = without_bo_and_cy()
    shown = last_call_shown(olga, id)
    expect shown == LastCall { absent: [2, 3], seated: [4, 5] }
    calling = Server.door.call_last(id, Seen.of(shown))
    expect signed_in("ann").send(calling) fails e and e.kind is :forbidden
    expect mail_after(() => olga.send(calling)) == [
      "bo: Your party wasn't checked in at last call, so it has lost its seats",
      "di: Your whole party has seats",
      "ed: Your whole party has seats",
    ]

    if each(false, true) {
      kill()
      start([])
    }

    expect roster(id) == [
      "1 ann4 seated, here",
      "2 bo6 absent",
      "3 cy5 absent",
      "4 di3 seated, here",
      "5 ed2 seated, here",
    ]
    expect olga.send(Server.catalog.one(id)).board.free_seats() == 1
    expect olga.send(Server.desk.attendance(id)) == Turnout { attended: 9, no_shows: 6 }
    expect notes_in(id)[1] == "One wheelchair"
      and olga.send(Server.door.status(id)).last_call is none
    for refused in [olga.post_call(calling), olga.post_call(Server.door.undo_check_in(id, 1))] {
      expect refused.status() == 400 and refused.body.contains("Last call has already been made.")
    }
  })
}

test "last call is refused if someone has checked in since the organizer looked" {
  play(() => {
    id = workshop_with([4, 6, 5])
    olga = organizer_at("10:05")
    check_in_all(olga, id, [1, 3])
    shown = last_call_shown(olga, id)
    expect shown == LastCall { absent: [2], seated: [3] }

    check_in_all(signed_in("admin"), id, [2])
    before: List<Text> = ["1 ann4 seated, here", "2 bo6 seated, here", "3 cy5 waiting, here"]
    expect olga.send(Server.door.call_last(id, Seen.of(shown))) fails e
      and e.code == "changed_elsewhere"
    expect roster(id) == before and last_call_shown(olga, id) == LastCall { absent: [], seated: [] }
    make_last_call(olga, id)
    expect roster(id) == before and olga.send(Server.catalog.one(id)).board.has_had_last_call
  })
}

test "last call is refused if who would be seated has changed, but not for any other change" {
  play(() => {
    (id, olga) = without_bo_and_cy()
    calling = Server.door.call_last(id, Seen.of(last_call_shown(olga, id)))
    is_changed = each(false, true)
    change_size(signed_in("ann"), id, if is_changed { 2 } else { 3 })
    if is_changed {
      expect olga.send(calling) fails e and e.code == "changed_elsewhere"
    } else {
      expect olga.send(calling) succeeds
    }
  })
}

test "an absent party's patron can only delete its note, but an organizer can remove it" {
  play(() => {
    ((id, olga), bo) = (without_bo_and_cy(), signed_in("bo"))
    make_last_call(olga, id)
    expect change_size(bo, id, 1) fails e and e.message.contains("absent at last call")
    expect drop_out(bo, id) fails e and e.message.contains("absent at last call")
    bo.send(Server.parties.delete_note(id, Seen.of("One wheelchair")))
    olga.send(Server.desk.remove(id, booking_of(bo, id)))
    expect roster(id).filter(it => it.ends_with("absent")) == ["3 cy5 absent"]
  })
}

// Ann's 6 are seated. Bo's 5 were passed by Cy's 1, and Di's 2 waited behind the seats saved for
// them. The largest party is now 4. All but Bo came, so last call has seated Di.
fn without_a_large_bo() -> (Text, TestClient) {
  id = workshop_with([6, 5, 1, 2])
  expect roster(id) == ["1 ann6 seated", "2 bo5* waiting, 3 saved", "3 cy1 seated", "4 di2 waiting"]
  wait_until("2027-03-05T10:00:00Z")
  edit_details(id, it => { it.terms.largest_party = 4 })
  olga = organizer_at("10:05")
  check_in_all(olga, id, [1, 3, 4])
  make_last_call(olga, id)
  (id, olga)
}

test "a latecomer keeps its passes and its size, even over the largest party" {
  play(() => {
    (id, olga) = without_a_large_bo()
    expect roster(id)[1] == "2 bo5* absent"
    check_in_all(olga, id, [2])
    expect roster(id) == [
      "1 ann6 seated, here",
      "3 cy1 seated, here",
      "4 di2 seated, here",
      "5 bo5* waiting, 1 saved, here",
    ]
    expect olga.send(Server.catalog.history(id, "")).items[..2].map(it => it.event)
      == [:saving_began(5, 5), :came_late(2, 5, 5)]
    expect olga.send(Server.door.check_in(id, 2)) fails e and e.message.contains("new ticket")

    expect olga.send(Server.door.add_walk_in(id, "Flo", 5)) fails e
      and e.message == "This workshop only takes parties of up to 4."
    _ = olga.send(Server.door.add_walk_in(id, "Flo", 1))
    expect roster(id)[3..] == ["5 bo5* waiting, 1 saved, here", "6 Flo1 waiting, here"]
  })
}

test "mail about lost seats is dropped once its party has checked in" {
  play(() => {
    id = workshop_with([4, 6])
    olga = organizer_at("10:05")
    set_peer("smtp", :down)
    make_last_call(olga, id)
    check_in_all(olga, id, [2])
    expect mail_after(() => set_peer("smtp", :ok)) == [
      "ann: Your party wasn't checked in at last call, so it has lost its seats",
      "bo: Your whole party has seats",
    ]
  })
}

test "a walk-in passes a latecomer, and only organizers learn its name" {
  play(() => {
    (id, olga) = without_bo_and_cy()
    make_last_call(olga, id)
    check_in_all(organizer_at("10:15"), id, [2])
    expect roster(id).last() == "6 bo6 waiting, here"
    tallies = stored_rows("tallies")
    _ = olga.send(Server.door.add_walk_in(id, "Flo", 1))
    expect roster(id)[4..] == ["6 bo6* waiting, 0 saved, here", "7 Flo1 seated, here"]
    expect olga.send(Server.desk.attendance(id)) == Turnout { attended: 10, no_shows: 0 }
    expect stored_rows("tallies") == tallies and olga.send(Server.parties.my_workshops()).is_empty()
    expect olga.send(Server.catalog.one(id)).board.my_ticket is none

    (poster, history) = public_view(anonymous(), id)
    expect poster.board.seated().last()?.ticket == 7
    expect history.items[..3].map(it => it.event)
      == [:saving_began(6, 6), :seated(7, 1, [6]), :walked_in(7, 1)]
    replies = [
      anonymous().post_call(Server.catalog.one(id)),
      anonymous().post_call(Server.catalog.history(id, "")),
    ]
    expect not replies.any(reply => reply.body.contains("Flo"))
  })
}

// This sends what the page's types wouldn't let it.
fn walk_in_status(caller: TestClient, id: Str, name: Str, size: Int) -> Int {
  caller.post(
    "/_calls/door/add_walk_in",
    `{"id":"` + id + `","name":"` + name + `","size":` + "{size}}",
  ).status()
}

test "a walk-in needs an organizer, an open door, a name and a size that fits" {
  play(() => {
    id = workshop_with([4])
    expect walk_in_status(organizer_at("08:59"), id, "Flo", 1) == 400
    olga = organizer_at("09:00")
    for (name, size) in [("Flo", 0), ("Flo", 11), ("", 1), ("  ", 1), ("é".repeat(101), 1)] {
      expect walk_in_status(olga, id, name, size) == 400
    }

    expect walk_in_status(signed_in("ann"), id, "Flo", 1) == 403
    expect roster(id) == ["1 ann4 seated"]
    expect walk_in_status(olga, id, "é".repeat(100), 10) == 200
  })
}

test "a walk-in is passed and removed like any other, with no mail" {
  play(() => {
    id = workshop_with([6])
    olga = organizer_at("09:30")
    olga.send(Server.parties.sign_up(id, any_limit, 1, "Mine"))
    for size in [5, 1] { _ = olga.send(Server.door.add_walk_in(id, "Flo", size)) }
    expect roster(id)[1..]
      == ["2 Admin1 seated", "3 Flo5* waiting, 2 saved, here", "4 Flo1 seated, here"]

    flo = Seen.of(olga.send(Server.desk.guests(id))[2].place.booking())
    expect olga.send(Server.parties.resize(id, any_limit, flo, 2, true)) fails _
    expect mail_after(() => olga.send(Server.desk.remove(id, flo))).is_empty()
    expect roster(id)[1..] == ["2 Admin1 seated", "4 Flo1 seated, here"]
    expect notes_in(id) == ["", "Mine", ""]
  })
}

test "a walk-in keeps its seats or its place when the workshop moves" {
  play(() => {
    id = workshop_with([])
    olga = organizer_at("09:30")
    for (name, size) in [("Flo", 8), ("Gus", 4)] {
      _ = olga.send(Server.door.add_walk_in(id, name, size))
    }

    edit_details(id, it => { it.listing.date.day = 13 })
    expect roster(id) == ["1 Flo8 seated", "2 Gus4 waiting"]
  })
}

test "saved seats stay saved after last call, until their party goes or fits" {
  play(() => {
    ((id, olga), cy) = (saving_for_cy(), signed_in("cy"))
    expect roster(id)[2..]
      == ["3 cy5* waiting, 2 saved, here", "4 di2 seated, here", "5 ed2 waiting, here"]
    expect olga.send(Server.door.status(id)).held_back == [5]
    if each(false, true) {
      olga.send(Server.desk.remove(id, booking_of(cy, id)))
      expect roster(id)[2..] == ["4 di2 seated, here", "5 ed2 seated, here"]
    } else {
      change_size(cy, id, 2)
      expect roster(id)[2..] == ["3 cy2* seated, here", "4 di2 seated, here", "5 ed2 waiting, here"]
    }

    expect olga.send(Server.door.status(id)).held_back.is_empty()
  })
}

// Why an organizer can neither ask about chairs nor add this many. It checks that nothing changes.
fn chairs_refusal(organizer: TestClient, id: Str, ticket: Int, chairs: Int) -> Text {
  before = (stored_rows("workshops"), stored_rows("history"))
  organizer.send(Server.door.add_chairs(id, ticket, Seen.of(chairs))) catch refusal {
    expect organizer.send(Server.door.chairs_needed(id, ticket)) fails e
      and e.message == refusal.message
    expect (stored_rows("workshops"), stored_rows("history")) == before
    return refusal.message
  }

  panic("the chairs were added")
}

test "chairs seat a waiting party, before or after the start" {
  play(() => {
    (id, olga) = two_chairs_short(each("09:30", "10:05"))
    expect olga.send(Server.door.chairs_needed(id, 2)) == 2
    expect mail_after(() => olga.send(Server.door.add_chairs(id, 2, Seen.of(2))))
      == ["bo: Your whole party has seats"]

    if each(false, true) {
      kill()
      start([])
    }

    expect seats_in(id) == 12 and roster(id) == ["1 ann7 seated, here", "2 bo5 seated, here"]
    expect olga.send(Server.catalog.history(id, "")).items[..3].map(it => it.event).reversed()
      == [:signed_up(2, 5), :seats_set(12), :seated(2, 5, [])]
    expect olga.send(Server.desk.attendance(id)) == Turnout { attended: 12, no_shows: 0 }
  })
}

test "after last call, chairs make up the seats that are saved, and nobody jumps ahead of them" {
  play(() => {
    (id, olga) = saving_for_cy()
    expect chairs_refusal(olga, id, 5, each(0, 2))
      == "Ticket 3 is ahead in line and is at the pass limit, so it has to be seated first."
    olga.send(Server.door.add_chairs(id, 3, Seen.of(3)))
    expect seats_in(id) == 13
    expect roster(id)[2..] == ["3 cy5* seated, here", "4 di2 seated, here", "5 ed2 waiting, here"]
    olga.send(Server.door.add_chairs(id, 5, Seen.of(2)))
    expect olga.send(Server.desk.attendance(id)) == Turnout { attended: 15, no_shows: 4 }
  })
}

test "chairs for a smaller party count as a pass, and then stay" {
  play(() => {
    id = workshop_with([9, 5, 3])
    olga = organizer_at("10:05")
    check_in_all(olga, id, [2, 3])
    expect mail_after(() => olga.send(Server.door.add_chairs(id, 3, Seen.of(2))))
      == ["bo: Nobody can pass your party now", "cy: Your whole party has seats"]
    expect roster(id) == ["1 ann9 seated", "2 bo5* waiting, 0 saved, here", "3 cy3 seated, here"]
    change_size(signed_in("ann"), id, 4)
    expect roster(id) == ["1 ann4 seated", "2 bo5* seated, here", "3 cy3 seated, here"]
    expect seats_in(id) == 12
  })
}

test "chairs are refused behind a party that would fit in them, until it's seated or absent" {
  play(() => {
    id = workshop_with([9, each(3, 5), 5])
    olga = organizer_at("10:05")
    check_in_all(olga, id, [1, 3])
    expect chairs_refusal(olga, id, 3, 4)
      == "Ticket 2 is ahead in line and would fit in those seats, so it has to be seated first."
    make_last_call(olga, id)
    olga.send(Server.door.add_chairs(id, 3, Seen.of(4)))
    expect roster(id)[2] == "3 cy5 seated, here"
  })
}

test "chairs are refused if their number has changed, and only one organizer adds them" (
  seed: sim.Seed,
) {
  play(() => {
    _ = invited("pat", :organizer)
    ((id, olga), pat) = (two_chairs_short(), signed_in("pat"))
    expect olga.send(Server.door.chairs_needed(id, 2)) == 2
    change_size(signed_in("ann"), id, 6)
    expect olga.send(Server.door.add_chairs(id, 2, Seen.of(2))) fails e
      and e.message == "The number of chairs that it takes has just changed. Please look again."
    expect seats_in(id) == 10 and roster(id)[1] == "2 bo5 waiting, here"

    expect [olga, pat].map(it => it.send(Server.door.chairs_needed(id, 2))) == [1, 1]
    racing = [olga, pat].map(it => it.new_call(Server.door.add_chairs(id, 2, Seen.of(1))))
    replies = simulate(only: [], () => race(seed, racing)).sorted_by(reply => reply.status())
    expect replies.map(reply => reply.status()) == [200, 400]
    expect replies[1].body.contains("That party already has its seats.") and seats_in(id) == 11
  })
}

test "chairs are only for a waiting party that's checked in, and only an organizer adds them" {
  play(() => {
    (id, olga) = two_chairs_short()
    expect chairs_refusal(olga, id, 1, 4) == "That party already has its seats."
    expect chairs_refusal(olga, id, 3, 2) == "That party has just left, or taken a new ticket."
    expect signed_in("bo").send(Server.door.add_chairs(id, 2, Seen.of(2))) fails e
      and e.kind is :forbidden
    expect edit_details(id, it => { it.terms.seats = 12 }) fails e
      and e.message == "This workshop has already started."

    olga.send(Server.door.undo_check_in(id, 2))
    if each(false, true) { make_last_call(olga, id) }
    expect chairs_refusal(olga, id, 2, 2) == "That party has to be checked in first."
  })
}

test "chairs need an open door" {
  play(() => {
    (id, olga) = two_chairs_short("09:30")
    if each(false, true) {
      call_off(id)
      expect chairs_refusal(olga, id, 2, 2) == "This workshop has been canceled."
    } else {
      expect chairs_refusal(organizer_at("11:00"), id, 2, 2)
        == "This workshop has ended, so its list is closed."
    }

    early = posted(listing: Listing {
      ..sample_listing(),
      start_time: o_clock(22),
      end_time: o_clock(23),
    })

    expect chairs_refusal(signed_in("admin"), early, 1, 1)
      == "The door opens an hour before the start."
  })
}

test "chairs stop at 500 seats" {
  play(() => {
    id = posted(seats: 499)
    _ = (signed_up("ann", id, 498), signed_up("bo", id, 3))
    olga = organizer_at("10:05")
    check_in_all(olga, id, [2])
    expect chairs_refusal(olga, id, 2, 2)
      == "That would make 501 seats, and a workshop can't have more than 500."
    change_size(signed_in("bo"), id, 2)
    olga.send(Server.door.add_chairs(id, 2, Seen.of(1)))
    expect seats_in(id) == 500 and roster(id)[1] == "2 bo2 seated, here"
  })
}

test "a walk-in takes chairs, with no mail" {
  play(() => {
    id = workshop_with([9])
    olga = organizer_at("10:05")
    for (name, size) in [("Flo", 1), ("Gus", 2)] {
      _ = olga.send(Server.door.add_walk_in(id, name, size))
    }

    expect mail_after(() => olga.send(Server.door.add_chairs(id, 3, Seen.of(2)))).is_empty()
    expect roster(id)[2] == "3 Gus2 seated, here" and seats_in(id) == 12
  })
}
