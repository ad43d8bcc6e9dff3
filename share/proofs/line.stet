// `fill_seats` says what it does by positions in one list. These carry that over to two Lines,
// which are compared by tickets and patrons.
part of line

// Each party has the passes that its patron had, and is seated just if its ticket was, unless it's
// absent.
spec fn carries_over(was: Line, parties: [Party]) -> Bool {
  every party in parties {
    party.passes == passes_of(was, party.patron_id)
      and party.is_seated == (holds_seats(was, party.ticket) and not party.is_absent())
  }
}

// In `now[from..]`, the passers of the party at this position are those newly seated behind it.
spec fn are_passers_behind(
  was: Line,
  offered: [Party],
  now: [Party],
  position: Int,
  from: Int,
) -> Bool {
  (ticket, after) = (now[position].ticket, max(position, from - 1))
  times_passed(was, now[from..], ticket)
      == seated_behind(now, after) - seated_behind(offered, after)
    and seats_of_passers(was, now[from..], ticket)
      == seats_behind(now, after) - seats_behind(offered, after)
}

proof fn passers_are_behind(was: Line, offered: [Party], now: [Party], position: Int, from: Int) {
  require now.size == offered.size and 0 <= position < now.size and 0 <= from <= now.size
  require every i, party in now {
    offered[i].is_seated == (holds_seats(was, party.ticket) and not party.is_absent())
      and party.size == offered[i].size
      and (party.is_seated or not offered[i].is_seated)
      and (party.ticket > now[position].ticket) == (i > position)
  }

  claim are_passers_behind(was, offered, now, position, from)

  if from < now.size { passers_are_behind(was, offered, now, position, from + 1) }
}

// The parties behind this position have closed the gap, and those ahead of it haven't moved.
spec fn others_moved_up(was: Line, now: Line, position: Int) -> Bool {
  every i, party in was.parties {
    i == position or is_same_party(party, now.parties[if i < position { i } else { i - 1 }])
  }
}

// The same, by their new positions.
spec fn others_came_from(was: Line, now: Line, position: Int) -> Bool {
  every i in 0..was.parties.size - 1 {
    is_same_party(was.parties[if i < position { i } else { i + 1 }], now.parties[i])
  }
}

spec fn is_same_party(was: Party, now: Party) -> Bool {
  now.patron_id == was.patron_id
    and now.ticket == was.ticket
    and now.size == was.size
    and now.attendance == was.attendance
    and now.walk_in_name == was.walk_in_name
    and (now.is_seated or not was.is_seated)
}

// The party at this position has left, or has gone to the back as the same kind of party.
proof fn walk_ins_stay(was: Line, now: Line, position: Int) {
  require 0 <= position < was.parties.size
    and was.parties.size - 1 <= now.parties.size <= was.parties.size
  require others_came_from(was, now, position)
  require if now.parties.size == was.parties.size {
    (earlier, last) = (was.parties[position], now.parties[was.parties.size - 1])
    last.patron_id == earlier.patron_id
      and last.walk_in_name == earlier.walk_in_name
      and (last.size == earlier.size or not last.is_walk_in())
  }

  claim fairness.keeps_walk_ins(was, now)
}
