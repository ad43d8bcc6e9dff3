// What it means to be passed, in the plainest terms. Only claims use this, so none of it is built.
import ./fairness { keeps_promised_limit, only_check_ins_differ }
import ./line { Line }
import ./seating { Party, seated_people }

pub spec fn holds_seats(line: Line, ticket: Int) -> Bool {
  any party in line.parties { party.ticket == ticket and party.is_seated }
}

pub spec fn party_in(line: Line, patron_id: Str) -> Party? {
  line.parties.first_where(party => party.patron_id == patron_id)
}

// This is 0 for someone who has no party.
pub spec fn passes_of(line: Line, patron_id: Str) -> Int {
  party_in(line, patron_id)?.passes else 0
}

// Whether this party has just been seated from behind that ticket.
pub spec fn is_passer(was: Line, party: Party, ticket: Int) -> Bool {
  party.is_seated and not holds_seats(was, party.ticket) and party.ticket > ticket
}

pub spec fn times_passed(was: Line, now: [Party], ticket: Int) -> Int {
  now.count(party => is_passer(was, party, ticket))
}

pub spec fn seats_of_passers(was: Line, now: [Party], ticket: Int) -> Int {
  now.sum(party => if is_passer(was, party, ticket) { party.size } else { 0 })
}

pub spec fn were_passed_too_large(was: Line, now: Line) -> Bool {
  empty_seats = now.terms.seats - seated_people(now.parties)
  every party in now.parties {
    lost_seats = seats_of_passers(was, now.parties, party.ticket)
    not party.is_waiting() or lost_seats == 0 or party.size > empty_seats + lost_seats
  }
}

pub spec fn has_counted_passes(was: Line, now: Line) -> Bool {
  every party in now.parties {
    added = if not party.is_waiting() { 0 } else { times_passed(was, now.parties, party.ticket) }
    party.passes == passes_of(was, party.patron_id) + added
  }
}

// The rules about passing, for a Line's methods to claim.
pub spec fn passes_fairly(was: Line, now: Line) -> Bool {
  has_counted_passes(was, now) and were_passed_too_large(was, now)
}

pub proof fn standing_still_passes_nobody(line: Line) { claim passes_fairly(line, line) }

// Check-ins make no difference to who is passed, in this change or the next.
pub proof fn check_ins_pass_nobody(was: Line, now: Line, next: Line) {
  require only_check_ins_differ(was, now)
  claim passes_fairly(was, next) == passes_fairly(now, next)

  prove every ticket: Int { holds_seats(was, ticket) == holds_seats(now, ticket) }
  prove every patron_id: Text { passes_of(was, patron_id) == passes_of(now, patron_id) }
}

// The brief's main promise. Take any run of saved lines in which a patron stays signed up, even if
// they grow, or are absent for a while, and change tickets. Count the parties that really went by
// while they waited, without looking at `passes`.
pub proof fn never_passed_more_than_the_limit(lines: [Line], patron_id: Str) {
  // The first line may be from before they signed up.
  require lines.size >= 2 and every i in 1..lines.size { party_in(lines[i], patron_id) is not none }

  // `State.rules` proves both of these for each change.
  require every i in 1..lines.size {
    has_counted_passes(lines[i - 1], lines[i]) and keeps_promised_limit(lines[i - 1], lines[i])
  }

  spec last = lines.size - 1
  claim total_passed(lines, patron_id, last) <= lines[last].terms.pass_limit

  // If they've waited all along, the limit that they were first shown holds too.
  claim if every i in 1..last { party_in(lines[i], patron_id)?.is_seated == false } {
    total_passed(lines, patron_id, last) <= lines[1].terms.pass_limit
  }

  prove every i in 0..lines.size {
    total_passed(lines, patron_id, i)
      == passes_of(lines[i], patron_id) - passes_of(lines[0], patron_id)
  }

  if every i in 1..last { party_in(lines[i], patron_id)?.is_seated == false } {
    prove every i in 1..last { lines[i + 1].terms.pass_limit <= lines[i].terms.pass_limit }
  }
}

// How often a patron was passed between the first line and the one at `last`.
pub spec fn total_passed(lines: [Line], patron_id: Str, last: Int) -> Int {
  if last <= 0 or last >= lines.size { return 0 }
  latest = match party_in(lines[last], patron_id) {
    some(party) if party.is_waiting() =>
      times_passed(lines[last - 1], lines[last].parties, party.ticket)
    else => 0
  }

  total_passed(lines, patron_id, last - 1) + latest
}
