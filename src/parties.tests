import sim
import server/scenarios { anonymous, kill, start, stored_rows }
import ./desk
import ./main { play }
import ./people
import ./helpers/accounts { id_of, joined, signed_in }
import ./helpers/clock { wait_until_end, wait_until_start }
import ./helpers/patrons { any_limit, booking_of, change_size, drop_out, place_of, signed_up }
import ./helpers/races { race }
import ./helpers/results { sizes_in }
import ./helpers/workshops { FullWorkshop, call_off, edit_details, full_workshop, posted }

with scenarios

test "a party's passes and saved seats last through a restart" {
  play(() => {
    FullWorkshop { id, ann, bo, cy, di } = full_workshop()
    drop_out(bo, id)
    drop_out(ann, id)
    kill()
    start([])
    _ = signed_up("ed", id, 1)
    expect place_of(cy, id) == Place { ticket: 3, size: 5, passes: 1, position: 1, saved_seats: 4 }
    drop_out(di, id)
    expect sizes_in(id) == ([5, 1], [])
  })
}

test "five people race for the empty seats, and only as many pass as the limit allows" (
  seed: sim.Seed,
) {
  play(() => {
    simulate(only: [], () => {
      id = posted(seats: 6, pass_limit: 2)
      (_, family) = (signed_up("ann", id, 1), signed_up("bo", id, 6))
      racers = ["cy", "di", "ed", "flo", "gus"].map(name => joined(name))
      replies = race(
        seed,
        racers.map(racer => racer.new_call(Server.parties.sign_up(id, any_limit, 1, ""))),
      )
      expect replies.all(reply => reply.status() == 200)
      expect sizes_in(id) == ([1, 1, 1], [6, 1, 1, 1]) and place_of(family, id).passes == 2

      places = racers.map(racer => place_of(racer, id))
      expect places.map(it => it.ticket).sorted() == [3, 4, 5, 6, 7]
      expect places.all(it => it.is_seated() == (it.ticket <= 4))
    })
  })
}

test "a patron leaves just as an organizer removes them, and the seats are given out once" (
  seed: sim.Seed,
) {
  play(() => {
    (full, admin) = (full_workshop(), signed_in("admin"))
    seen = booking_of(full.bo, full.id)
    both = [
      full.bo.new_call(Server.parties.leave(full.id, seen)),
      admin.new_call(Server.desk.remove(full.id, seen)),
    ]
    simulate(only: [], () => {
      expect race(seed, both).map(reply => reply.status()).sorted() == [200, 400]
    })

    expect sizes_in(full.id) == ([4, 2], [5]) and place_of(full.cy, full.id).passes == 1
  })
}

test "a sign-up is saved once, even if the server crashes or its disk fails" {
  play(() => {
    (id, ann) = (posted(), joined("ann").with_header("idempotency-key", "first"))
    _ = simulate(() => ann.post_call(Server.parties.sign_up(id, any_limit, 3, "")))
    ann.send(Server.parties.sign_up(id, any_limit, 3, ""))
    expect sizes_in(id) == ([3], [])
  })
}

test "a patron's mistakes are explained" {
  play(() => {
    (id, ann) = (posted(), joined("ann"))
    expect ann.send(Server.parties.sign_up(id, any_limit, 7, "")) fails e
      and e.message == "This workshop has only 6 seats, so a party can't be larger than that."
    ann.send(Server.parties.sign_up(id, any_limit, 2, ""))
    expect ann.send(Server.parties.sign_up(id, any_limit, 1, "")) fails e
      and e.message == "You've already signed up for this workshop."
    expect ann.send(Server.parties.sign_up("other", any_limit, 1, "")) fails e
      and e.kind is :not_found
    expect anonymous().send(Server.parties.sign_up(id, any_limit, 1, "")) fails e
      and e.kind is :signed_out
  })
}

test "nobody else can resize a party or leave for it, not even an organizer" {
  play(() => {
    FullWorkshop { id, ann, cy, .. } = full_workshop()
    (anns, other) = (booking_of(ann, id), each(cy, joined("ed"), signed_in("admin")))
    expect other.send(Server.parties.resize(id, any_limit, anns, 1, true)) fails _
    expect other.send(Server.parties.leave(id, anns)) fails _
    expect sizes_in(id) == ([4, 2], [5, 2])
  })
}

test "a party that has just been seated doesn't lose that to a screen that's out of date" {
  play(() => {
    FullWorkshop { id, bo, di, .. } = full_workshop()
    while_waiting = booking_of(di, id)
    drop_out(bo, id)
    expect di.send(Server.parties.resize(id, any_limit, while_waiting, 3, true)) fails e
      and e.code == "changed_elsewhere"
    expect di.send(Server.parties.leave(id, while_waiting)) fails e
      and e.code == "changed_elsewhere"
    expect place_of(di, id).is_seated()
  })
}

test "a seated party that grows only loses its seats if it agreed to" {
  play(() => {
    FullWorkshop { id, bo, .. } = full_workshop()
    expect bo.send(Server.parties.resize(id, any_limit, booking_of(bo, id), 3, false)) fails e
      and e.message.ends_with("You still have your seats.")
    change_size(bo, id, 3)
    expect sizes_in(id) == ([4, 2], [5, 3])
  })
}

test "a party that gives back a seat isn't told that it would pass anyone" {
  play(() => {
    FullWorkshop { id, bo, di, .. } = full_workshop()
    drop_out(bo, id)
    expect di.send(Server.parties.forecast(id, 1)).parties_passed == 0
  })
}

test "a higher limit than was shown only stops a party that would have to wait" {
  play(() => {
    (id, ann, bo) = (posted(seats: 6, pass_limit: 2), joined("ann"), joined("bo"))
    ann.send(Server.parties.sign_up(id, 1, 3, ""))
    ann.send(Server.parties.resize(id, 1, booking_of(ann, id), 4, true))
    expect bo.send(Server.parties.sign_up(id, 1, 5, "")) fails e and e.kind is :invalid
    bo.send(Server.parties.sign_up(id, each(2, 3), 5, ""))
    expect sizes_in(id) == ([4], [5])
  })
}

test "an organizer can add seats, but can't take any back or raise the limit" {
  play(() => {
    id = full_workshop().id
    expect edit_details(id, it => { it.terms.seats = 5 }) fails e
      and e.message == "6 seats are already taken, so there can't be fewer."
    expect edit_details(id, it => { it.terms.pass_limit = 2 }) fails e
      and e.message.starts_with("The parties in line were promised a limit of 1.")
    edit_details(id, it => { it.terms.seats = 11 })
    expect sizes_in(id) == ([4, 2, 5], [2])
  })
}

test "an organizer is told which party's promise an edit would break" {
  play(() => {
    FullWorkshop { id, bo, di, .. } = full_workshop()
    for patron in [bo, di] { drop_out(patron, id) }
    expect edit_details(id, it => { it.terms.seats = 4 }) fails e
      and e.message == "A party of 5 is waiting, so there have to be at least 5 seats."
    expect edit_details(id, it => { it.terms.pass_limit = 0 }) fails e
      and e.message == "A party has already been passed 1 time, so the limit can't be lower."
  })
}

test "a disabled patron's party stays until an organizer removes it" {
  play(() => {
    (full, admin) = (full_workshop(), signed_in("admin"))
    seen = booking_of(full.bo, full.id)
    admin.send(Server.people.set_disabled(id_of(admin, "bo"), true))
    expect full.bo.send(Server.parties.leave(full.id, seen)) fails e and e.kind is :signed_out
    expect sizes_in(full.id) == ([4, 2], [5, 2])
    admin.send(Server.desk.remove(full.id, seen))
    expect sizes_in(full.id) == ([4, 2], [5])
  })
}

test "nothing changes once a workshop has ended or been canceled" {
  play(() => {
    id = posted()
    (ann, reason) = (signed_up("ann", id, 2), each("has ended", "been canceled"))
    if reason == "been canceled" { call_off(id) } else { wait_until_end() }

    expect joined("bo").send(Server.parties.sign_up(id, any_limit, 1, "")) fails e
      and e.message.contains(reason)
    expect change_size(ann, id, 1) fails e and e.message.contains(reason)
    expect drop_out(ann, id) fails e and e.message.contains(reason)
    expect ann.send(Server.parties.set_note(id, Edit.of("", "Hi"))) fails e
      and e.message.contains(reason)
    expect edit_details(id, it => { it.listing.date.day = 20 }) fails e
      and e.message.contains(reason)
    expect call_off(id) fails e and e.message.contains(reason)
  })
}

test "between the start and the end, parties can only shrink, leave and be removed" {
  play(() => {
    (id, reason) = (full_workshop().id, "This workshop has already started.")
    wait_until_start()
    (ann, bo, cy, ed) = (signed_in("ann"), signed_in("bo"), signed_in("cy"), joined("ed"))

    expect ed.send(Server.parties.sign_up(id, any_limit, 1, "")) fails e and e.message == reason
    expect change_size(ann, id, 5) fails e and e.message == reason
    expect each(ann, ed).send(Server.parties.forecast(id, 5)) fails e and e.message == reason
    expect ann.send(Server.parties.set_note(id, Edit.of("", "Hi"))) fails e and e.message == reason
    expect edit_details(id, it => { it.listing.date.day = 20 }) fails e and e.message == reason
    expect call_off(id) fails e and e.message == reason

    expect cy.send(Server.parties.forecast(id, 4)).place.position == 1
    change_size(ann, id, 2)
    expect sizes_in(id) == ([2, 2, 2], [5])
    drop_out(bo, id)
    signed_in("admin").send(Server.desk.remove(id, booking_of(cy, id)))
    expect sizes_in(id) == ([2, 2], [])
  })
}

test "a note is deleted when its party leaves" {
  play(() => {
    FullWorkshop { id, cy, .. } = full_workshop()
    expect cy.send(Server.parties.my_note(id)) == "One wheelchair"
    drop_out(cy, id)
    expect cy.send(Server.parties.my_note(id)) == ""
  })
}

// This leaves out Stet's own tables, which note even a refused call.
fn app_rows() -> List<scenarios.StoredRow> {
  stored_rows().filter(row => not row.table.starts_with("kit_"))
}

test "nobody signs up or grows beyond the largest party, and trying changes nothing" {
  play(() => {
    id = posted(seats: 30, pass_limit: 2, largest_party: 6)
    (ann, bo) = (signed_up("ann", id, 1), joined("bo"))
    (refusal, saved) = ("This workshop only takes parties of up to 6.", app_rows())
    for size in [30, 7] {
      expect bo.send(Server.parties.sign_up(id, any_limit, size, "")) fails e
        and e.message == refusal
    }

    expect app_rows() == saved
    bo.send(Server.parties.sign_up(id, any_limit, 6, ""))
    expect place_of(bo, id).booking() == Booking { ticket: 2, size: 6, is_seated: true }
    expect change_size(ann, id, 7) fails e and e.message == refusal
    expect place_of(ann, id).booking() == Booking { ticket: 1, size: 1, is_seated: true }
  })
}

test "a party that's already over the largest keeps its place, may shrink, and gets its turn" {
  play(() => {
    id = posted(seats: 10, pass_limit: 1)
    (ann, bo) = (signed_up("ann", id, 6), signed_up("bo", id, 8))
    places = (place_of(ann, id), place_of(bo, id))
    edit_details(id, it => { it.terms.largest_party = 4 })
    expect (place_of(ann, id), place_of(bo, id)) == places

    change_size(bo, id, 7)
    expect change_size(bo, id, 8) fails e and e.message.ends_with("up to 4.")
    expect place_of(bo, id).booking() == Booking { ticket: 2, size: 7, is_seated: false }
    drop_out(ann, id)
    expect place_of(bo, id).booking() == Booking { ticket: 2, size: 7, is_seated: true }
  })
}
