// Decides which of the waiting parties get the empty seats. It knows nothing of accounts or of the
// store. Each list of parties here has the seated, waiting and absent, in their tickets' order.

pub type Seats = Int where 1 <= it <= 500, "Enter a number from 1 to 500."
pub type PassLimit = Int where 0 <= it <= 20, "Enter a number from 0 to 20."

pub type WalkInName = Text
  where not it.is_blank() and it.char_count() <= 100, "Enter a name of up to 100 characters."

// What the organizer decides about a line. `largest_party` only stops signing up and growing, so a
// party that came before it may be larger.
pub data Terms { seats: Seats, pass_limit: PassLimit, largest_party: Seats? = none }

// The largest size that a party may sign up with, or grow to.
pub fn Terms.size_allowed(self) -> Seats { min(@seats, @largest_party else @seats) }

// What a party lost by not being checked in at last call.
pub type Absence = lost_seats | lost_place

// What the door knows of a party.
pub type Attendance = expected | checked_in | absent(Absence)

// A party takes a new ticket each time that it joins the back of the line. It's seated whole or not
// at all. `passes` counts the times that a party behind it was seated while it waited. A walk-in
// has no account, so it has a name of its own, and a `patron_id` that's nobody's.
pub data Party {
  ticket: Int,
  patron_id: Text,
  size: Seats,
  passes: Size = 0,
  is_seated: Bool = false,
  attendance: Attendance = :expected,
  walk_in_name: WalkInName? = none,
} where not @is_seated or @attendance is not :absent(_)

pub fn Party.is_walk_in(self) -> Bool { @walk_in_name is not none }
pub fn Party.is_checked_in(self) -> Bool { @attendance is :checked_in }
pub fn Party.is_absent(self) -> Bool { @attendance is :absent(_) }

// The code and its claims both use this, so it has a claim of its own.
pub fn Party.is_waiting(self) -> Bool {
  claim result == (not @is_seated and @attendance is :expected | :checked_in)

  not @is_seated and not @is_absent()
}

// How many people would come. This is for claims, so keep it apart from the code's own sum below.
pub spec fn seated_people(parties: [Party]) -> Int {
  parties.filter(party => party.is_seated).sum(party => party.size)
}

pub fn taken_seats(parties: [Party]) -> Int {
  claim result == seated_people(parties)

  parties.sum(party => if party.is_seated { party.size } else { 0 })
}

pub fn Party.is_at_limit(self, terms: Terms) -> Bool {
  @is_waiting() and @passes >= terms.pass_limit
}

// Whether the party at this position is waiting, fits, and may pass everyone who is ahead of it.
pub fn can_seat(parties: [Party], terms: Terms, position: Int) -> Bool {
  party = parties[position]
  party.is_waiting()
    and taken_seats(parties) <= terms.seats - party.size
    and every ahead in 0..position { not parties[ahead].is_at_limit(terms) }
}

// Offers the empty seats to each waiting party, from the front to the back.
pub fn fill_seats(edit parties: List<Party>, terms: Terms) {
  spec was = old parties

  // Nobody is added, dropped, moved, resized or unseated.
  claim parties.size == was.size
  claim every i, party in parties {
    party == Party { ..was[i], passes: party.passes, is_seated: party.is_seated }
  }

  claim every i, party in was {
    if party.is_seated { parties[i].is_seated }
  }

  // If nobody can be seated, nothing changes.
  claim if every i in 0..was.size { not can_seat(was, terms, i) } { parties == was }

  // If the first party that can be seated fills the room, it's the only one.
  claim every first in 0..was.size {
    if is_first_and_fills(was, terms, first) { has_filled_alone(was, parties, terms, first) }
  }

  // The room is never overfilled, and nobody is passed more often than the limit.
  claim if taken_seats(was) <= terms.seats { taken_seats(parties) <= terms.seats }
  claim every i, party in parties {
    was[i].passes <= party.passes <= max(terms.pass_limit, was[i].passes)
  }

  // A party that's left waiting gets one pass for each party that's newly seated behind it.
  claim are_passes_counted(was, parties)

  // While a party that had reached the limit is still waiting, nobody behind it is seated.
  claim every i, party in was {
    if party.passes >= terms.pass_limit and parties[i].is_waiting() {
      every behind in i..was.size { parties[behind].is_seated == was[behind].is_seated }
    }
  }

  // A party is only passed by a smaller one, and only if it doesn't fit the empty seats itself.
  claim are_passers_smaller(was, parties)
  claim are_passed_too_large(was, parties, terms)

  // A party that fits is only left waiting behind one that's at the limit.
  claim every i in 0..parties.size { not can_seat(parties, terms, i) }
  claim every i, party in parties {
    if party.is_waiting() and taken_seats(parties) + party.size <= terms.seats {
      any ahead in 0..i {
        parties[ahead].is_waiting() and parties[ahead].passes >= terms.pass_limit
      }
    }
  }

  for position in 0..parties.size {
    invariant every i in position..parties.size { parties[i] == was[i] }
    invariant every i in 0..position { not can_seat(parties, terms, i) }
    invariant are_passes_counted(was, parties) and are_passers_smaller(was, parties)
    invariant are_passed_too_large(was, parties, terms)
    invariant every first in 0..was.size {
      if is_first_and_fills(was, terms, first) {
        if position <= first {
          parties == was
        } else {
          has_filled_alone(was, parties, terms, first)
        }
      }
    }

    if can_seat(parties, terms, position) { seat(edit parties, position) }
  }
}

fn seat(edit parties: List<Party>, position: Int) {
  require 0 <= position < parties.size and parties[position].is_waiting()
  spec was = old parties
  claim parties.size == was.size
  claim every i, party in was {
    parties[i]
      == if i == position {
        Party { ..party, is_seated: true }
      } else {
        Party { ..party, passes: parties[i].passes }
      }
  }

  claim every i, party in was {
    parties[i].passes == party.passes + if i < position and party.is_waiting() { 1 } else { 0 }
  }

  claim taken_seats(parties) == taken_seats(was) + was[position].size
  claim every i in 0..parties.size {
    seated_behind(parties, i) == seated_behind(was, i) + if i < position { 1 } else { 0 }
  }

  claim every i in 0..parties.size {
    seats_behind(parties, i)
      == seats_behind(was, i) + if i < position { was[position].size } else { 0 }
  }

  for ahead in 0..position {
    if parties[ahead].is_waiting() { parties[ahead].passes += 1 }
  }

  parties[position].is_seated = true
}

pub spec fn seated_behind(parties: [Party], position: Int) -> Int {
  parties[position + 1..].count(party => party.is_seated)
}

pub spec fn seats_behind(parties: [Party], position: Int) -> Int {
  parties[position + 1..].sum(party => if party.is_seated { party.size } else { 0 })
}

// Whether this party takes just the empty seats, and nobody ahead of it can be seated.
pub spec fn is_first_and_fills(parties: [Party], terms: Terms, position: Int) -> Bool {
  can_seat(parties, terms, position)
    and taken_seats(parties) + parties[position].size == terms.seats
    and every ahead in 0..position { not can_seat(parties, terms, ahead) }
}

pub spec fn has_filled_alone(was: [Party], now: [Party], terms: Terms, position: Int) -> Bool {
  taken_seats(now) == terms.seats
    and every i, party in now { party.is_seated == (was[i].is_seated or i == position) }
}

spec fn are_passes_counted(was: [Party], now: [Party]) -> Bool {
  every i, party in now {
    passers = if not party.is_waiting() { 0 } else { seated_behind(now, i) - seated_behind(was, i) }
    party.passes == was[i].passes + passers
  }
}

spec fn are_passers_smaller(was: [Party], now: [Party]) -> Bool {
  every i, party in now {
    if party.is_seated and not was[i].is_seated {
      every ahead in 0..i { not now[ahead].is_waiting() or now[ahead].size > party.size }
    }
  }
}

// A party that was passed wouldn't have fit, even with the seats that its passers took.
spec fn are_passed_too_large(was: [Party], now: [Party], terms: Terms) -> Bool {
  every i, party in now {
    taken_by_passers = seats_behind(now, i) - seats_behind(was, i)
    not party.is_waiting()
      or taken_by_passers == 0
      or party.size > terms.seats - taken_seats(now) + taken_by_passers
  }
}
