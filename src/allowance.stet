// How many changes a patron may make in a day. Each adds history that's kept for ever, so with no
// limit one account could fill the server. Leaving isn't counted, since it follows a sign-up.
import time

pub const changes_a_day = 200

// A patron's sign-ups and changes of size, on the last day that they made any. Days are in UTC.
pub data Tally { day: time.Date, changes: Int } where 1 <= @changes <= changes_a_day
