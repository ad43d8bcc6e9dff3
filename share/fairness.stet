// What makes a change to a line fair. `State.rules` asks these about every change that's saved.
// They only compare the line before and after, and share no code with what moves it.
import ./line { Line }
import ./passing {
  has_counted_passes, holds_seats, passes_of, times_passed, is_passer, seats_of_passers,
  were_passed_too_large,
}
import ./seating { Party, Terms }

// Every party but the user's own was there before, at the same size. This and the next two leave
// walk-ins to `keeps_walk_ins` and `is_door_step`.
pub fn only_sets_own_size(was: Line, now: Line, user_id: Str) -> Bool {
  now.parties.all(
    party => party.patron_id == user_id or party.is_walk_in() or was_there_at_this_size(was, party)
  )
}

// Every party was there before, at the same size.
pub fn sets_no_size(was: Line, now: Line) -> Bool {
  now.parties.all(party => party.is_walk_in() or was_there_at_this_size(was, party))
}

// Every party was there before, and none is larger.
pub fn nobody_signs_up_or_grows(was: Line, now: Line) -> Bool {
  now.parties.all(party => party.is_walk_in() or was_there_and_has_not_grown(was, party))
}

fn was_there_at_this_size(was: Line, party: Party) -> Bool {
  was.parties.any(earlier => earlier.patron_id == party.patron_id and earlier.size == party.size)
}

fn was_there_and_has_not_grown(was: Line, party: Party) -> Bool {
  was.parties.any(earlier => earlier.patron_id == party.patron_id and party.size <= earlier.size)
}

// No party becomes a walk-in or stops being one, and a walk-in keeps its name and its size.
pub fn keeps_walk_ins(was: Line, now: Line) -> Bool {
  now.parties.all(party => {
    was.parties.all(earlier => {
      earlier.patron_id != party.patron_id
        or (party.walk_in_name == earlier.walk_in_name
          and (party.size == earlier.size or not party.is_walk_in()))
    })
  })
}

// Every party but the user's own is still there.
pub fn only_removes_own(was: Line, now: Line, user_id: Str) -> Bool {
  was.parties.all(earlier => {
    earlier.patron_id == user_id or now.parties.any(party => party.patron_id == earlier.patron_id)
  })
}

// The same parties are there, in the same order, with the same tickets and sizes.
pub fn keeps_everyone(was: Line, now: Line) -> Bool {
  now.parties.size == was.parties.size and every i, party in now.parties {
    earlier = was.parties[i]
    party.patron_id == earlier.patron_id
      and party.ticket == earlier.ticket
      and party.size == earlier.size
  }
}

// A party that hasn't grown has the same ticket, and still has any seats that it had unless it's
// absent. A latecomer goes to the back instead. `is_door_step` says who may become either.
pub fn keeps_places(was: Line, now: Line) -> Bool {
  now.parties.all(party => {
    was.parties.all(earlier => {
      earlier.patron_id != party.patron_id
        or party.size > earlier.size
        or (earlier.is_absent() and not party.is_absent() and party.ticket > was.last_ticket)
        or (party.ticket == earlier.ticket
          and (party.is_seated or not earlier.is_seated or party.is_absent()))
    })
  })
}

// A party that's new or has grown is behind every ticket that was given out before.
pub fn sends_growth_to_back(was: Line, now: Line) -> Bool {
  now.parties.all(
    party => party.ticket > was.last_ticket or was_there_and_has_not_grown(was, party)
  )
}

// The count of tickets hasn't gone back. With the two rules above, a party either has the ticket
// that it had, or one that nobody has ever had.
pub fn never_rewinds_tickets(was: Line, now: Line) -> Bool { now.last_ticket >= was.last_ticket }

// A party that's still waiting has one more pass for each later ticket that has just been seated.
// Nobody else's count has changed.
pub fn counts_every_pass(was: Line, now: Line) -> Bool {
  claim result == has_counted_passes(was, now)

  just_seated = newly_seated(was, now)
  earlier_passes = Map.of(was.parties, it => (it.patron_id, it.passes))
  prove every id: Text { (earlier_passes.get(id) else 0) == passes_of(was, id) }
  prove every ticket: Int {
    just_seated.count(it => it.ticket > ticket) == times_passed(was, now.parties, ticket)
  }

  now.parties.all(party => {
    passers = if not party.is_waiting() {
      0
    } else {
      just_seated.count(it => it.ticket > party.ticket)
    }

    party.passes == (earlier_passes.get(party.patron_id) else 0) + passers
  })
}

// A party that has just been passed wouldn't have fit in the seats that its passers took, along
// with any that are still empty. So each of them is smaller than it is.
pub fn only_passes_too_large(was: Line, now: Line) -> Bool {
  claim result == were_passed_too_large(was, now)
  claim if result {
    every party in now.parties {
      every other in now.parties {
        if party.is_waiting() and is_passer(was, other, party.ticket) { other.size < party.size }
      }
    }
  }

  just_seated = newly_seated(was, now)
  empty_seats = now.terms.seats - now.parties.filter(it => it.is_seated).sum(it => it.size)
  prove every ticket: Int {
    just_seated.sum(it => if it.ticket > ticket { it.size } else { 0 })
      == seats_of_passers(was, now.parties, ticket)
  }

  now.parties.all(party => {
    lost_seats = just_seated.sum(it => if it.ticket > party.ticket { it.size } else { 0 })
    not party.is_waiting() or lost_seats == 0 or party.size > empty_seats + lost_seats
  })
}

// This judges the code that `Line.seated_since` is part of, so it doesn't call that.
fn newly_seated(was: Line, now: Line) -> List<Party> {
  claim result == now.parties.filter(it => it.is_seated and not holds_seats(was, it.ticket))

  had_seats = Set.of(was.parties.filter(it => it.is_seated).map(it => it.ticket))
  prove every party in was.parties {
    if party.is_seated { had_seats.has(party.ticket) }
  }

  prove every ticket: Int { had_seats.has(ticket) == holds_seats(was, ticket) }
  now.parties.filter(it => it.is_seated and not had_seats.has(it.ticket))
}

// The limit hasn't been raised on anyone who was waiting.
pub fn keeps_promised_limit(was: Line, now: Line) -> Bool {
  now.terms.pass_limit <= was.terms.pass_limit or was.parties.all(party => party.is_seated)
}

pub fn is_within_largest(size: Int, terms: Terms) -> Bool {
  if terms.largest_party is some(largest) { size <= largest } else { true }
}

// A party that's over the largest size was there before, and hasn't grown.
pub fn keeps_to_largest_party(was: Line, now: Line) -> Bool {
  now.parties.all(
    party => is_within_largest(party.size, now.terms) or was_there_and_has_not_grown(was, party)
  )
}

// If the largest party is the only term that has changed, every party is where it was.
pub fn largest_party_moves_nobody(was: Line, now: Line) -> Bool {
  now.terms.largest_party == was.terms.largest_party
    or (now.terms.seats, now.terms.pass_limit) != (was.terms.seats, was.terms.pass_limit)
    or moves_nobody(was, now)
}

// Every party is just as it was, though it may have gained or lost a check-in.
pub fn moves_nobody(was: Line, now: Line) -> Bool {
  now.parties.size == was.parties.size and every i, party in now.parties {
    ignoring_check_in(party) == ignoring_check_in(was.parties[i])
  }
}

fn ignoring_check_in(party: Party) -> Party {
  if party.attendance is :checked_in { Party { ..party, attendance: :expected } } else { party }
}

// Nobody is checked in any more, and nothing else about the door has changed.
pub fn clears_check_ins(was: Line, now: Line) -> Bool {
  now.has_had_last_call == was.has_had_last_call
    and now.parties.size == was.parties.size
    and every i, party in now.parties {
      party.attendance == ignoring_check_in(was.parties[i]).attendance
    }
}

// Nothing has happened that the public could see.
pub fn only_check_ins_differ(was: Line, now: Line) -> Bool {
  (now.terms, now.last_ticket, now.has_had_last_call)
      == (was.terms, was.last_ticket, was.has_had_last_call)
    and moves_nobody(was, now)
}

// Last call isn't made or undone, each party has the attendance that it had, and a new one is
// neither checked in nor a walk-in.
pub fn leaves_door_alone(was: Line, now: Line) -> Bool {
  now.has_had_last_call == was.has_had_last_call and now.parties.all(party => {
    match was.parties.first_where(it => it.patron_id == party.patron_id) {
      some(earlier) => party.attendance == earlier.attendance
      none => party.attendance is :expected and not party.is_walk_in()
    }
  })
}

// Whether this is one of the things that an organizer may do at the door.
pub fn is_door_step(was: Line, now: Line) -> Bool {
  is_check_in(was, now)
    or is_last_call(was, now)
    or is_late_arrival(was, now)
    or is_walking_in(was, now)
}

// Check-ins are given, or are undone before last call.
pub fn is_check_in(was: Line, now: Line) -> Bool {
  only_check_ins_differ(was, now) and every i, party in now.parties {
    not was.has_had_last_call or party.is_checked_in() or not was.parties[i].is_checked_in()
  }
}

// Last call is made for the first time, and just those who aren't checked in become absent.
pub fn is_last_call(was: Line, now: Line) -> Bool {
  not was.has_had_last_call
    and now.has_had_last_call
    and keeps_everyone(was, now)
    and every i, party in now.parties {
      earlier = was.parties[i]
      match party.attendance {
        :checked_in => earlier.is_checked_in()
        :absent(loss) => not earlier.is_checked_in() and (loss is :lost_seats) == earlier.is_seated
        :expected => false
      }
    }
}

// The last party was absent, and is now checked in at the same size. Nobody else has come or gone.
pub fn is_late_arrival(was: Line, now: Line) -> Bool {
  late = now.parties.last() else return false
  now.has_had_last_call == was.has_had_last_call
    and now.parties.size == was.parties.size
    and late.is_checked_in()
    and was.parties.any(
      it => it.patron_id == late.patron_id and it.is_absent() and it.size == late.size
    )
    and now.parties.all(
      party => party.patron_id == late.patron_id or was_there_unchanged(was, party)
    )
}

// The last party is a new walk-in, and is checked in. Nobody else has come or gone.
pub fn is_walking_in(was: Line, now: Line) -> Bool {
  added = now.parties.last() else return false
  now.has_had_last_call == was.has_had_last_call
    and now.parties.size == was.parties.size + 1
    and added.is_checked_in()
    and added.is_walk_in()
    and now.parties.all(
      party => party.patron_id == added.patron_id or was_there_unchanged(was, party)
    )
}

// The room gains just the seats that one checked-in party was short of, and only that party is
// seated. Nobody comes or goes, and no other term changes.
pub fn is_adding_chairs(was: Line, now: Line) -> Bool {
  chairs = now.terms.seats - was.terms.seats
  empty_seats = was.terms.seats - was.parties.filter(it => it.is_seated).sum(it => it.size)
  chairs > 0
    and now.terms == Terms { ..was.terms, seats: now.terms.seats }
    and keeps_everyone(was, now)
    and any i, earlier in was.parties {
      earlier.is_waiting()
        and earlier.is_checked_in()
        and now.parties[i].is_seated
        and chairs == earlier.size - empty_seats
        and every j, party in now.parties { j == i or party.is_seated == was.parties[j].is_seated }
    }
}

// This party had the same ticket, size and attendance.
fn was_there_unchanged(was: Line, party: Party) -> Bool {
  was.parties.any(it => {
    (it.patron_id, it.ticket, it.size, it.attendance)
      == (party.patron_id, party.ticket, party.size, party.attendance)
  })
}

// Whatever last call does, a party that has come still has its ticket, its size and any seats.
pub fn last_call_spares_checked_in(was: Line, now: Line) -> Bool {
  now.has_had_last_call == was.has_had_last_call or was.parties.all(earlier => {
    earlier.attendance is not :checked_in or now.parties.any(party => {
      (party.patron_id, party.ticket, party.size)
          == (earlier.patron_id, earlier.ticket, earlier.size)
        and party.attendance is :checked_in
        and (party.is_seated or not earlier.is_seated)
    })
  })
}

// These gather the rules above, for a Line's methods to claim. Here one patron's party may come, go
// or change its size, and nobody's attendance changes.
pub spec fn is_fair_change_to_one_party(was: Line, now: Line, patron_id: Str) -> Bool {
  keeps_terms_and_order(was, now)
    and only_sets_own_size(was, now, patron_id)
    and only_removes_own(was, now, patron_id)
    and leaves_door_alone(was, now)
}

// Here attendance may change and a walk-in may come, but no party goes or changes its size.
pub spec fn is_fair_change_at_door(was: Line, now: Line) -> Bool {
  keeps_terms_and_order(was, now) and sets_no_size(was, now) and every earlier in was.parties {
    any party in now.parties { party.patron_id == earlier.patron_id }
  }
}

spec fn keeps_terms_and_order(was: Line, now: Line) -> Bool {
  now.terms == was.terms
    and keeps_places(was, now)
    and sends_growth_to_back(was, now)
    and never_rewinds_tickets(was, now)
    and keeps_to_largest_party(was, now)
    and keeps_walk_ins(was, now)
}
