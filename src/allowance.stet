// How many changes a patron may make in a day. Each adds history that's kept for ever, so with no
// limit one account could fill the server. Leaving isn't counted, since it follows a sign-up.
import calls
import time
import server/backend { User }
import ./state { State }

pub const changes_a_day = 200

// A patron's sign-ups and changes of size, on the last day that they made any. Days are in UTC.
pub data Tally { day: time.Date, changes: Int } where 1 <= @changes <= changes_a_day

// Counts one of the user's changes, or refuses it if they have none left today.
pub fn spend(edit db: State, user: User, now: Moment) {
  day = time.date(now)
  so_far = match db.tallies.get(user.id) {
    some(tally) if tally.day == day => tally.changes
    else => 0
  }

  if so_far >= changes_a_day {
    fail calls.invalid("You've made {changes_a_day} changes in a day. Please try again tomorrow.")
  }

  db.tallies.put(user.id, Tally { day, changes: so_far + 1 })
}
