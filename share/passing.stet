// What it means to be passed, in the plainest terms. Only claims use this, so none of it is built.
import ./line { Line }
import ./seating { Party }

pub spec fn holds_seats(line: Line, ticket: Int) -> Bool {
  any party in line.parties { party.ticket == ticket and party.is_seated }
}

// This is 0 for someone who has no party.
pub spec fn passes_of(line: Line, patron_id: Str) -> Int {
  line.parties.first_where(party => party.patron_id == patron_id)?.passes else 0
}

// Whether this party has just been seated from behind that ticket.
pub spec fn is_passer(was: Line, party: Party, ticket: Int) -> Bool {
  party.is_seated and not holds_seats(was, party.ticket) and party.ticket > ticket
}

pub spec fn times_passed(was: Line, now: [Party], ticket: Int) -> Int {
  now.count(party => is_passer(was, party, ticket))
}

pub spec fn has_counted_passes(was: Line, now: Line) -> Bool {
  every party in now.parties {
    added = if party.is_seated { 0 } else { times_passed(was, now.parties, party.ticket) }
    party.passes == passes_of(was, party.patron_id) + added
  }
}

pub proof fn standing_still_passes_nobody(line: Line) { claim has_counted_passes(line, line) }
