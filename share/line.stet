// One workshop's line, and the things that can happen to it. Each gives a new Line, in which
// the empty seats have already been offered to those who wait.
part proofs/line

import ./seating {
  Absence, Attendance, Party, Seats, Terms, WalkInName, can_seat, fill_seats, seated_behind,
  seated_people, seats_behind, taken_seats,
}
import ./fairness {
  is_fair_change_at_door, is_fair_change_to_one_party, keeps_everyone, keeps_places,
}
import ./passing { holds_seats, passes_fairly, passes_of, seats_of_passers, times_passed }

// `parties` has the seated, waiting and absent. The `where` means that no code can make or save a
// line that's overfilled, out of order, or has passed someone too often.
pub data Line {
  terms: Terms,
  parties: List<Party> = [],
  last_ticket: Int = 0,
  has_had_last_call: Bool = false,
}
  where is_in_order(@parties, @last_ticket)
    and keeps_terms(@parties, @terms)
    and is_settled(@parties, @terms)

// The tickets go up, and nobody has two parties.
pub fn is_in_order(parties: [Party], last_ticket: Int) -> Bool {
  every i, party in parties {
    party.ticket <= last_ticket and every ahead in 0..i {
      parties[ahead].ticket < party.ticket and parties[ahead].patron_id != party.patron_id
    }
  }
}

pub fn keeps_terms(parties: [Party], terms: Terms) -> Bool {
  taken_seats(parties) <= terms.seats
    and parties.all(party => party.size <= terms.seats and party.passes <= terms.pass_limit)
}

// Nobody is waiting who could be seated.
pub fn is_settled(parties: [Party], terms: Terms) -> Bool {
  every position in 0..parties.size { not can_seat(parties, terms, position) }
}

// Line's `where` calls the same helpers as the code that seats people. This says what it has to
// mean without them, so that a slip in one can't loosen both.
pub proof fn every_line_is_sound(line: Line) {
  spec empty_seats = line.terms.seats - seated_people(line.parties)
  claim empty_seats >= 0
  claim every party in line.parties {
    party.passes <= line.terms.pass_limit and party.size <= line.terms.seats
  }

  // A party that fits is only left waiting behind one that's at the limit.
  claim every party in line.parties {
    if party.is_waiting() and party.size <= empty_seats {
      any ahead in line.parties {
        ahead.ticket < party.ticket and ahead.is_waiting() and ahead.passes == line.terms.pass_limit
      }
    }
  }

  // So saving seats can't jam a line: nobody waits outside an empty room.
  claim if any party in line.parties { party.is_waiting() } {
    any party in line.parties { party.is_seated }
  }
}

pub type Refusal =
  | already_signed_up
  | not_signed_up
  | larger_than_workshop(seats: Int)
  | larger_than_allowed(largest_party: Int)
  | seats_are_taken(taken: Int)
  | waiting_party_needs(seats: Int)
  | limit_is_promised(pass_limit: Int)
  | already_passed(passes: Int)
  | is_absent
  | is_walk_in
  | had_last_call
  | already_seated
  | not_checked_in
  | behind_party_at_limit(ticket: Int)
  | behind_party_that_fits(ticket: Int)
  | too_many_seats(seats: Int)

pub fn Line.party_of(self, patron_id: Str) -> Party? {
  @parties.first_where(party => party.patron_id == patron_id)
}

// The parties that have seats, under tickets that had none in the earlier line.
pub fn Line.seated_since(self, was: Line) -> List<Party> {
  claim every party in @parties {
    result.any(it => it.ticket == party.ticket)
      == (party.is_seated and not holds_seats(was, party.ticket))
  }

  had_seats = Set.of(was.parties.filter(it => it.is_seated).map(it => it.ticket))
  @parties.filter(it => it.is_seated and not had_seats.has(it.ticket))
}

// A newcomer starts at the back, so taking an empty seat counts as passing everyone who waits.
pub fn Line.after_joining(self, patron_id: Str, size: Seats) -> Line {
  claim succeeds
    == (size <= @terms.seats
      and fairness.is_within_largest(size, @terms)
      and every party in @parties { party.patron_id != patron_id })
  claim if succeeds {
    result.parties.last() is some(last) and last.patron_id == patron_id and last.size == size
  }

  claim if succeeds { is_fair_change_to_one_party(self, result, patron_id) }
  claim if succeeds { passes_fairly(self, result) }

  @with_newcomer(Party { ticket: @last_ticket + 1, patron_id, size })
}

// `id` stands in for a patron's.
pub fn Line.after_walking_in(self, id: Str, name: WalkInName, size: Seats) -> Line {
  claim succeeds
    == (size <= @terms.seats
      and fairness.is_within_largest(size, @terms)
      and every party in @parties { party.patron_id != id })
  claim if succeeds {
    result.parties.last() is some(last) and last.walk_in_name == name and last.size == size
  }

  claim if succeeds {
    fairness.is_walking_in(self, result) and is_fair_change_at_door(self, result)
  }

  claim if succeeds { passes_fairly(self, result) }

  ticket = @last_ticket + 1
  @with_newcomer(Party { ticket, patron_id: id, size, attendance: :checked_in, walk_in_name: name })
}

fn Line.with_newcomer(self, newcomer: Party) -> Line {
  proved require newcomer.ticket == @last_ticket + 1
    and newcomer.passes == 0
    and newcomer.is_waiting()

  if @party_of(newcomer.patron_id) is not none { fail Refusal.already_signed_up }
  @check_new_size(newcomer.size)
  @settled(@terms, copy @parties + [newcomer], newcomer.ticket)
}

pub fn Line.after_leaving(self, patron_id: Str) -> Line {
  claim succeeds == any party in @parties { party.patron_id == patron_id }
  claim if succeeds {
    every party in result.parties { party.patron_id != patron_id }
  }

  claim if succeeds { is_fair_change_to_one_party(self, result, patron_id) }
  claim if succeeds { passes_fairly(self, result) }

  position = @position_of(patron_id)
  var parties = copy @parties
  _ = parties.remove(position)
  line = @settled(@terms, parties, @last_ticket)
  proof only_one_party_moves(self, line, position)
  line
}

// A party that shrinks stays where it is. One that grows gives up any seats and takes a new ticket.
// It keeps its passes, or growing would let it be passed more often than the limit.
pub fn Line.after_resizing(self, patron_id: Str, size: Seats) -> Line {
  claim succeeds
    == (size <= @terms.seats and any party in @parties {
      party.patron_id == patron_id
        and not party.is_absent()
        and not party.is_walk_in()
        and (size <= party.size or fairness.is_within_largest(size, @terms))
    })

  claim if succeeds {
    any party in result.parties { party.patron_id == patron_id and party.size == size }
  }

  claim if succeeds { is_fair_change_to_one_party(self, result, patron_id) }
  claim if succeeds { passes_fairly(self, result) }

  position = @position_of(patron_id)
  var parties = copy @parties
  if parties[position].is_absent() { fail Refusal.is_absent }
  if parties[position].is_walk_in() { fail Refusal.is_walk_in }
  if size <= parties[position].size {
    parties[position].size = size
    return @settled(@terms, parties, @last_ticket)
  }

  @check_new_size(size)
  grown = Party { ..parties.remove(position), ticket: @last_ticket + 1, size, is_seated: false }
  line = @settled(@terms, parties + [grown], grown.ticket)
  proof only_one_party_moves(self, line, position)
  line
}

pub fn Line.with_terms(self, terms: Terms) -> Line {
  claim if succeeds { result.terms == terms }

  // Terms are refused just when they would break a promise.
  claim succeeds
    == (seated_people(@parties) <= terms.seats and every party in @parties {
      party.size <= terms.seats
        and party.passes <= terms.pass_limit
        and (party.is_seated or terms.pass_limit <= @terms.pass_limit)
    })

  claim if succeeds { keeps_everyone(self, result) and keeps_places(self, result) }
  claim if succeeds { fairness.largest_party_moves_nobody(self, result) }
  claim if succeeds {
    every i, party in result.parties { party.attendance == @parties[i].attendance }
  }

  claim if succeeds {
    fairness.leaves_door_alone(self, result) and fairness.keeps_walk_ins(self, result)
  }

  claim if succeeds { passes_fairly(self, result) }

  taken = taken_seats(@parties)
  if terms.seats < taken { fail Refusal.seats_are_taken(taken) }
  if @parties.max_by(it => it.size) is some(largest) and terms.seats < largest.size {
    fail Refusal.waiting_party_needs(largest.size)
  }

  if @parties.max_by(it => it.passes) is some(most_passed)
      and terms.pass_limit < most_passed.passes {
    fail Refusal.already_passed(most_passed.passes)
  }

  if terms.pass_limit > @terms.pass_limit and @parties.any(it => not it.is_seated) {
    fail Refusal.limit_is_promised(@terms.pass_limit)
  }

  @settled(terms, @parties, @last_ticket)
}

// An absent party goes to the back with a new ticket, and keeps its size and its passes. Checking
// in any other moves nobody.
pub fn Line.after_checking_in(self, patron_id: Str) -> Line {
  spec is_late = any party in @parties { party.patron_id == patron_id and party.is_absent() }
  claim succeeds == any party in @parties { party.patron_id == patron_id }
  claim if succeeds {
    any party in result.parties { party.patron_id == patron_id and party.is_checked_in() }
  }

  claim if succeeds and is_late { fairness.is_late_arrival(self, result) }
  claim if succeeds and not is_late { fairness.is_check_in(self, result) }
  claim if succeeds { is_fair_change_at_door(self, result) }
  claim if succeeds { passes_fairly(self, result) }

  position = @position_of(patron_id)
  if not @parties[position].is_absent() { return @with_attendance(position, :checked_in) }

  var parties = copy @parties
  late = Party { ..parties.remove(position), ticket: @last_ticket + 1, attendance: :checked_in }
  line = @settled(@terms, parties + [late], late.ticket)
  proof only_one_party_moves(self, line, position)
  line
}

pub fn Line.after_undoing_check_in(self, patron_id: Str) -> Line {
  claim succeeds
    == (not @has_had_last_call and any party in @parties { party.patron_id == patron_id })
  claim if succeeds {
    any party in result.parties { party.patron_id == patron_id and not party.is_checked_in() }
  }

  claim if succeeds { fairness.is_check_in(self, result) }

  position = @position_of(patron_id)
  if @has_had_last_call { fail Refusal.had_last_call }
  if not @parties[position].is_checked_in() { return self }
  @with_attendance(position, :expected)
}

pub fn Line.without_check_ins(self) -> Line {
  claim fairness.only_check_ins_differ(self, result) and fairness.clears_check_ins(self, result)

  parties = @parties.map(party => {
    if party.is_checked_in() { Party { ..party, attendance: :expected } } else { party }
  })

  Line { ..self, parties }
}

// All the absent go at once, before any seat is offered, so none of them is passed or seated.
pub fn Line.after_last_call(self) -> Line {
  claim succeeds == not @has_had_last_call
  claim if succeeds {
    fairness.is_last_call(self, result) and is_fair_change_at_door(self, result)
  }

  claim if succeeds { fairness.last_call_spares_checked_in(self, result) }
  claim if succeeds { passes_fairly(self, result) }

  if @has_had_last_call { fail Refusal.had_last_call }
  parties = @parties.map(party => if party.is_checked_in() { party } else { marked_absent(party) })
  Line { ..@settled(@terms, parties, @last_ticket), has_had_last_call: true }
}

fn marked_absent(party: Party) -> Party {
  loss = if party.is_seated { Absence.lost_seats } else { Absence.lost_place }
  Party { ..party, is_seated: false, attendance: :absent(loss) }
}

// Adds just the seats that a waiting party is short of. They're offered to the line like any
// others, so this is refused unless the party may pass everyone who waits ahead of it.
pub fn Line.after_adding_chairs(self, patron_id: Str) -> Line {
  claim succeeds == any party in @parties {
    party.patron_id == patron_id
      and party.is_waiting()
      and party.is_checked_in()
      and seated_people(@parties) + party.size <= 500
      and every ahead in @parties {
        if ahead.ticket < party.ticket and ahead.is_waiting() {
          ahead.size > party.size and ahead.passes < @terms.pass_limit
        }
      }
  }

  claim if succeeds {
    every i, party in result.parties {
      party.is_seated == (@parties[i].is_seated or party.patron_id == patron_id)
    }
  }

  // No chair is left empty, so the party couldn't have done with fewer.
  claim if succeeds { seated_people(result.parties) == result.terms.seats }
  claim if succeeds {
    fairness.is_adding_chairs(self, result) and keeps_places(self, result)
  }

  claim if succeeds {
    fairness.leaves_door_alone(self, result) and fairness.keeps_walk_ins(self, result)
  }

  claim if succeeds { result.last_ticket == @last_ticket }
  claim if succeeds { passes_fairly(self, result) }

  position = @position_of(patron_id)
  party = @parties[position]
  if party.is_seated { fail Refusal.already_seated }
  if not party.is_checked_in() { fail Refusal.not_checked_in }
  for ahead in @parties[..position] {
    if ahead.is_at_limit(@terms) { fail Refusal.behind_party_at_limit(ahead.ticket) }
    if ahead.is_waiting() and ahead.size <= party.size {
      fail Refusal.behind_party_that_fits(ahead.ticket)
    }
  }

  needed = taken_seats(@parties) + party.size
  seats = Seats.of(needed) else fail Refusal.too_many_seats(needed)
  terms = Terms { ..@terms, seats }
  prove seating.is_first_and_fills(@parties, terms, position)
  line = @settled(terms, @parties, @last_ticket)
  prove seating.has_filled_alone(@parties, line.parties, terms, position)
  line
}

fn Line.with_attendance(self, position: Int, attendance: Attendance) -> Line {
  proved require 0 <= position < @parties.size and not @parties[position].is_absent()
  proved require attendance is not :absent(_)
  claim fairness.only_check_ins_differ(self, result) and passes_fairly(self, result)

  var parties = copy @parties
  parties[position].attendance = attendance
  line = Line { ..self, parties }
  proof passing.check_ins_pass_nobody(self, line, line)
  proof passing.standing_still_passes_nobody(line)
  line
}

// A size that's over both the seats and the largest party is told the smaller of them.
fn Line.check_new_size(self, size: Seats) {
  allowed = @terms.size_allowed()
  if size <= allowed { return }
  if allowed == @terms.seats { fail Refusal.larger_than_workshop(allowed) }
  fail Refusal.larger_than_allowed(allowed)
}

fn Line.position_of(self, patron_id: Str) -> Int {
  @parties.find_where(party => party.patron_id == patron_id) else fail Refusal.not_signed_up
}

// Returns the line that follows this one.
fn Line.settled(self, terms: Terms, take parties: List<Party>, last_ticket: Int) -> Line {
  proved require is_in_order(parties, last_ticket) and keeps_terms(parties, terms)
  proved require carries_over(self, parties)
  claim result.terms == terms and result.last_ticket == last_ticket
  claim passes_fairly(self, result)

  spec offered = parties
  fill_seats(edit parties, terms)
  prove every i in 0..parties.size { are_passers_behind(self, offered, parties, i, 0) } by {
    passers_are_behind(self, offered, parties, i, 0)
  }

  // So Line's `where` never has to stop one of the changes above.
  prove is_in_order(parties, last_ticket)
    and keeps_terms(parties, terms)
    and is_settled(parties, terms)
  Line { ..self, terms, parties, last_ticket }
}
