// `fill_seats` says what it does by positions in one list. These carry that over to two Lines,
// which are compared by tickets and patrons.
part of line

// Each party has the passes that its patron had, and is seated just if its ticket was, unless it's
// absent.
spec fn carries_over(was: Line, parties: [Party]) -> Bool {
  every party in parties {
    party.passes == passes_of(was, party.patron_id)
      and party.is_seated == (holds_seats(was, party.ticket) and not party.is_absent())
  }
}

// In `now[from..]`, the passers of the party at this position are those newly seated behind it.
spec fn are_passers_behind(
  was: Line,
  offered: [Party],
  now: [Party],
  position: Int,
  from: Int,
) -> Bool {
  (ticket, after) = (now[position].ticket, max(position, from - 1))
  times_passed(was, now[from..], ticket)
      == seated_behind(now, after) - seated_behind(offered, after)
    and seats_of_passers(was, now[from..], ticket)
      == seats_behind(now, after) - seats_behind(offered, after)
}

proof fn passers_are_behind(was: Line, offered: [Party], now: [Party], position: Int, from: Int) {
  require now.size == offered.size and 0 <= position < now.size and 0 <= from <= now.size
  require every i, party in now {
    offered[i].is_seated == (holds_seats(was, party.ticket) and not party.is_absent())
      and party.size == offered[i].size
      and (party.is_seated or not offered[i].is_seated)
      and (party.ticket > now[position].ticket) == (i > position)
  }

  claim are_passers_behind(was, offered, now, position, from)

  if from < now.size { passers_are_behind(was, offered, now, position, from + 1) }
}

// The parties behind this position have closed the gap, and those ahead of it haven't moved.
spec fn others_moved_up(was: Line, now: Line, position: Int) -> Bool {
  every i, party in was.parties {
    i == position or is_same_party(party, now.parties[if i < position { i } else { i - 1 }])
  }
}

// The same, by their new positions.
spec fn others_came_from(was: Line, now: Line, position: Int) -> Bool {
  every i in 0..was.parties.size - 1 {
    is_same_party(was.parties[if i < position { i } else { i + 1 }], now.parties[i])
  }
}

spec fn is_same_party(was: Party, now: Party) -> Bool {
  now.patron_id == was.patron_id
    and now.ticket == was.ticket
    and now.size == was.size
    and now.attendance == was.attendance
    and now.walk_in_name == was.walk_in_name
    and (now.is_seated or not was.is_seated)
}

// The party at this position is now last, because it has grown or has come late.
spec fn has_gone_to_back(was: Line, now: Line, position: Int) -> Bool {
  (earlier, last) = (was.parties[position], now.parties[was.parties.size - 1])
  has_grown =
    last.size > earlier.size and last.attendance == earlier.attendance and not last.is_walk_in()
  is_late = last.size == earlier.size and earlier.is_absent() and last.is_checked_in()
  last.patron_id == earlier.patron_id
    and last.walk_in_name == earlier.walk_in_name
    and last.ticket > was.last_ticket
    and (has_grown or is_late)
}

// When the party at this position leaves or goes to the back, that's fair to all the others.
proof fn only_one_party_moves(was: Line, now: Line, position: Int) {
  require 0 <= position < was.parties.size and now.has_had_last_call == was.has_had_last_call

  spec has_left = now.parties.size == was.parties.size - 1

  require has_left
    or (now.parties.size == was.parties.size and has_gone_to_back(was, now, position))
  require others_moved_up(was, now, position) and others_came_from(was, now, position)

  claim keeps_places(was, now) and fairness.keeps_walk_ins(was, now)
  claim fairness.only_removes_own(was, now, was.parties[position].patron_id)
  claim if not has_left and now.parties[was.parties.size - 1].size == was.parties[position].size {
    fairness.sets_no_size(was, now)
  } else {
    fairness.leaves_door_alone(was, now)
  }
}
