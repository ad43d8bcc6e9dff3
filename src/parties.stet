// How a patron signs up, changes their party and leaves.
import calls { Edit, Seen }
import server/backend { Now, Tx, User }
import server/private_rows { Private }
import ../share/board { Board, Booking, Place }
import ../share/line { Line }
import ../share/passing
import ../share/seating { Party, PassLimit, Seats }
import ./access
import ./allowance
import ./refusals
import ./state { State }
import ./workshop { Workshop }
import ./changes
import ./catalog { Poster }

pub type Note = state.Note

export query my_workshops(user: User, db: State, now: Now) -> List<Poster> {
  access.own_workshops(db, user).map(((id, workshop)) => Poster(id, workshop, user.id, now))
}

// Where a party would end up, and how many others it would pass to get there.
pub data Forecast { place: Place, parties_passed: Int }

// Says what would happen if the user signed up with this size, or changed to it.
export query forecast(user: User, db: State, now: Now, id: Text, size: Seats) -> Forecast {
  line = workshop_for_size(db, user, id, size, now).line
  after = refusals.explained(() => if line.party_of(user.id) is none {
    line.after_joining(user.id, size)
  } else {
    line.after_resizing(user.id, size)
  })

  board = Board(after, user.id)
  place = board.mine() else panic("the party has just been placed")
  ahead = board.waiting().count(other => other.ticket < place.ticket)
  gets_seats = after.seated_since(line).any(party => party.ticket == place.ticket)
  Forecast { place, parties_passed: if gets_seats { ahead } else { 0 } }
}

// `shown_limit` is the pass limit that the patron's screen promised them.
export mutation sign_up(
  user: User,
  edit db: State,
  edit tx: Tx,
  id: Text,
  shown_limit: PassLimit,
  size: Seats,
  note: Note,
) {
  claim if succeeds { saved_party(db, id, user.id)?.size == size }
  claim if succeeds { is_seated_or_promised(db, id, user.id, shown_limit) }

  saved = access.open_workshop(db, id, tx.now)
  line = refusals.explained(() => saved.line.after_joining(user.id, size))
  check_promise(line, user, shown_limit)
  allowance.spend(edit db, user, tx.now)
  changes.save_line(edit db, edit tx, id, saved, line)
  db.notes.put((id, user.id), Private(user.id, note))
}

// The line may have moved since the patron read their forecast. So a seated party only loses its
// seats if they've agreed to that, with `may_lose_seats`.
export mutation resize(
  user: User,
  edit db: State,
  edit tx: Tx,
  id: Text,
  shown_limit: PassLimit,
  seen: Seen<Booking>,
  size: Seats,
  may_lose_seats: Bool,
) {
  claim if succeeds { saved_party(db, id, user.id)?.size == size }
  claim if succeeds { is_seated_or_promised(db, id, user.id, shown_limit) }
  claim if succeeds and not may_lose_seats and saved_party(old db, id, user.id)?.is_seated == true {
    saved_party(db, id, user.id)?.is_seated == true
  }

  saved = workshop_for_size(db, user, id, size, tx.now)
  party = access.own_party(saved, user)
  seen.check_unchanged(Booking(party))

  line = refusals.explained(() => saved.line.after_resizing(user.id, size))
  if party.is_seated and line.party_of(user.id)?.is_seated == false and not may_lose_seats {
    fail calls.invalid(
      "The line has moved, and a party of {size} would now have to wait. You still have your seats."
    )
  }

  check_promise(line, user, shown_limit)
  allowance.spend(edit db, user, tx.now)
  changes.save_line(edit db, edit tx, id, saved, line)
}

export mutation leave(user: User, edit db: State, edit tx: Tx, id: Text, seen: Seen<Booking>) {
  saved = access.unfinished_workshop(db, id, tx.now)
  seen.check_unchanged(Booking(access.own_party(saved, user)))
  line = refusals.explained(() => saved.line.after_leaving(user.id))
  changes.save_line(edit db, edit tx, id, saved, line)
  db.notes.remove((id, user.id))
}

export query my_note(user: User, db: State, id: Text) -> Note { access.note(db, user, id, user.id) }

export mutation set_note(
  user: User,
  edit db: State,
  edit tx: Tx,
  id: Text,
  change: Edit<Note>,
) -> Note {
  claim db.notes.differs_only_at(old db.notes, (id, user.id))

  _ = access.own_party(access.open_workshop(db, id, tx.now), user)
  note = change.over(access.note(db, user, id, user.id))
  db.notes.put((id, user.id), Private(user.id, note))
  note
}

// This works even once the workshop has started or been canceled.
export mutation delete_note(user: User, edit db: State, id: Text, seen: Seen<Note>) {
  claim if succeeds { db.notes.row((id, user.id)) is none }
  claim db.notes.differs_only_at(old db.notes, (id, user.id))

  seen.check_unchanged(access.note(db, user, id, user.id))
  db.notes.remove((id, user.id))
}

// A party can shrink until the end, but only sign up or grow until the start.
fn workshop_for_size(db: State, user: User, id: Str, size: Seats, now: Moment) -> Workshop {
  saved = access.unfinished_workshop(db, id, now)
  if saved.line.party_of(user.id) is some(party) and size <= party.size { return saved }
  access.open_workshop(db, id, now)
}

// While nobody waits, an organizer may raise the limit that a patron has just read.
fn check_promise(line: Line, user: User, shown_limit: PassLimit) {
  limit = line.terms.pass_limit
  if limit > shown_limit and line.party_of(user.id)?.is_seated == false {
    times = limit.with_noun("time", "times")
    fail calls.invalid(
      "The limit has changed, and a waiting party can now be passed {times}. Try again if you still want to wait."
    )
  }
}

spec fn saved_party(db: State, id: Str, patron_id: Str) -> Party? {
  workshop = try db.workshops.row(id)
  passing.party_in(workshop.line, patron_id)
}

// Whether the patron has seats, or else can't be passed more often than this.
spec fn is_seated_or_promised(db: State, id: Str, patron_id: Str, limit: Int) -> Bool {
  saved_party(db, id, patron_id)?.is_seated == true
    or (db.workshops.row(id) is some(workshop) and workshop.line.terms.pass_limit <= limit)
}
