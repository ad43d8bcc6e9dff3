// How many people came to a workshop, and how many had seats and didn't.
import ../share/line { Line }

pub data Turnout { attended: Int, no_shows: Int }

// Returns none if attendance wasn't recorded.
pub fn of(line: Line) -> Turnout? {
  if not line.has_had_last_call and not line.parties.any(it => it.is_checked_in()) { return none }
  Turnout {
    attended: line.parties.filter(it => it.is_seated and it.is_checked_in()).sum(it => it.size),
    no_shows: line.parties.filter(it => it.attendance is :absent(:lost_seats)).sum(it => it.size),
  }
}
