// `fill_seats` says what it does by positions in one list. These carry that over to two Lines,
// which are compared by tickets and patrons.
part of line

// Each party has the passes that its patron had, and is seated just if its ticket was.
spec fn carries_over(was: Line, parties: [Party]) -> Bool {
  every party in parties {
    party.passes == passes_of(was, party.patron_id)
      and party.is_seated == holds_seats(was, party.ticket)
  }
}

// A party's passers are the newly seated parties behind it. The induction is on `from`.
proof fn passers_are_behind(was: Line, offered: [Party], now: [Party], position: Int, from: Int) {
  require now.size == offered.size and 0 <= position < now.size and 0 <= from <= now.size
  require every i, party in now {
    offered[i].is_seated == holds_seats(was, party.ticket)
      and (party.is_seated or not offered[i].is_seated)
      and (party.ticket > now[position].ticket) == (i > position)
  }

  spec last_left_out = max(position, from - 1)
  claim times_passed(was, now[from..], now[position].ticket)
    == seating.seated_behind(now, last_left_out) - seating.seated_behind(offered, last_left_out)

  if from < now.size { passers_are_behind(was, offered, now, position, from + 1) }
}

spec fn is_same_party(was: Party, now: Party) -> Bool {
  now.patron_id == was.patron_id
    and now.ticket == was.ticket
    and now.size == was.size
    and (now.is_seated or not was.is_seated)
}
