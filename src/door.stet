// How organizers run the door on the day.
import calls { Seen }
import server/backend { Now, Staff, Tx }
import ../share/board { Place, places_in }
import ../share/fairness
import ../share/line { Line }
import ../share/passing
import ../share/seating { Seats, WalkInName }
import ./access
import ./changes
import ./refusals
import ./state { State }

// The tickets of those who would become absent at last call, and of those who would be seated.
pub data LastCall { absent: List<Int>, seated: List<Int> }

// What the door's screen needs, besides the roster.
pub data Door {
  is_open: Bool,
  last_call: LastCall?,  // This is there while it can be made.
  held_back: List<Int>,  // Who would be seated if the party that seats are saved for were removed.
}

export query status(_: Staff, db: State, now: Now, id: Text) -> Door {
  saved = access.workshop(db, id)
  line = saved.line
  can_call = saved.stage(now) is :started and not line.has_had_last_call
  Door {
    is_open: saved.is_door_open(now),
    last_call: if can_call {
      outcome(line, refusals.explained(() => line.after_last_call()))
    } else {
      none
    },
    held_back: held_back(line),
  }
}

fn held_back(line: Line) -> List<Int> {
  saving_for = line.parties.first_where(it => it.is_at_limit(line.terms)) else return []
  without = line.after_leaving(saving_for.patron_id) catch _ { panic("it's in this line") }
  without.seated_since(line).map(it => it.ticket)
}

// This takes just a ticket, since a party has come whatever its size or place has become. It
// returns a latecomer's new place, and none for any other party, which hasn't moved.
export mutation check_in(
  staff: Staff,
  edit db: State,
  edit tx: Tx,
  id: Text,
  ticket: Int,
) -> Place? {
  saved = access.workshop_at_door(db, staff, id, tx.now)
  party = access.party_with_ticket(saved, staff, ticket)
  line = refusals.explained(() => saved.line.after_checking_in(party.patron_id))
  changes.save_line(edit db, edit tx, id, saved, line)
  if party.is_absent() { newest_place(line) } else { none }
}

export mutation undo_check_in(staff: Staff, edit db: State, edit tx: Tx, id: Text, ticket: Int) {
  saved = access.workshop_at_door(db, staff, id, tx.now)
  party = access.party_with_ticket(saved, staff, ticket)
  line = refusals.explained(() => saved.line.after_undoing_check_in(party.patron_id))
  changes.save_line(edit db, edit tx, id, saved, line)
}

// Returns the new party's place.
export mutation add_walk_in(
  staff: Staff,
  edit db: State,
  edit tx: Tx,
  id: Text,
  name: WalkInName,
  size: Seats,
) -> Place {
  saved = access.workshop_at_door(db, staff, id, tx.now)
  line = refusals.explained(() => saved.line.after_walking_in(tx.new_id(), name, size))
  changes.save_line(edit db, edit tx, id, saved, line)
  newest_place(line)
}

fn newest_place(line: Line) -> Place {
  places_in(line).last() else panic("a party has just joined the back")
}

// How many chairs it takes to seat this party. It's refused whenever adding them would be.
export query chairs_needed(staff: Staff, db: State, now: Now, id: Text, ticket: Int) -> Int {
  saved = access.workshop_at_door(db, staff, id, now)
  party = access.party_with_ticket(saved, staff, ticket)
  line = refusals.explained(() => saved.line.after_adding_chairs(party.patron_id))
  line.terms.seats - saved.line.terms.seats
}

export mutation add_chairs(
  staff: Staff,
  edit db: State,
  edit tx: Tx,
  id: Text,
  ticket: Int,
  chairs: Seen<Int>,
) {
  // Before the start, `State.rules` would take any new seats for an edit. So this says that the
  // door has opened, and that the chairs are those that were shown, for the party that was chosen.
  claim if succeeds {
    (old db).workshops.row(id) is some(was)
      and db.workshops.row(id) is some(now)
      and tx.now >= was.starts - 1h
      and fairness.is_adding_chairs(was.line, now.line)
      and now.line.terms.seats == was.line.terms.seats + chairs.value
      and passing.holds_seats(now.line, ticket)
      and not passing.holds_seats(was.line, ticket)
  }

  saved = access.workshop_at_door(db, staff, id, tx.now)
  party = access.party_with_ticket(saved, staff, ticket)
  line = refusals.explained(() => saved.line.after_adding_chairs(party.patron_id))
  prove passing.holds_seats(line, ticket) and not passing.holds_seats(saved.line, ticket)
  chairs.check_unchanged(
    line.terms.seats - saved.line.terms.seats,
    message: "The number of chairs that it takes has just changed. Please look again.",
  )
  changes.save_line(edit db, edit tx, id, saved, line)
}

export mutation call_last(
  staff: Staff,
  edit db: State,
  edit tx: Tx,
  id: Text,
  seen: Seen<LastCall>,
) {
  // Just those whom the organizer was shown become absent, or are seated.
  claim if succeeds {
    (old db).workshops.row(id) is some(was)
      and db.workshops.row(id) is some(now)
      and every party in now.line.parties {
        is_newly_seated = party.is_seated and not passing.holds_seats(was.line, party.ticket)
        party.is_absent() == seen.value.absent.has(party.ticket)
          and is_newly_seated == seen.value.seated.has(party.ticket)
      }
  }

  saved = access.workshop_at_door(db, staff, id, tx.now)
  if tx.now < saved.starts { fail calls.invalid("Last call has to wait until the start.") }
  line = refusals.explained(() => saved.line.after_last_call())
  seen.check_unchanged(
    outcome(saved.line, line),
    message: "Who would be absent or seated has just changed. Please look again.",
  )
  changes.save_line(edit db, edit tx, id, saved, line)
}

fn outcome(was: Line, now: Line) -> LastCall {
  claim every party in now.parties { result.absent.has(party.ticket) == party.is_absent() }

  absent = now.parties.filter(it => it.is_absent()).map(it => it.ticket)
  LastCall { absent, seated: now.seated_since(was).map(it => it.ticket) }
}
