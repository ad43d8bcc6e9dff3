// Letting time pass. A scene starts on Monday, March 1, 2027, just after 9:00 UTC.
import time
import server/scenarios

// Lets time pass until the server's clock shows this, as in "2027-03-06T10:00:00Z".
pub fn wait_until(moment: Str) {
  target = time.parse(moment) else panic("that isn't a time")
  scenarios.wait(Duration.from_ms(target.ms() - scenarios.checkpoint().at))
}

// These go by `sample_listing`, which is what `posted` uses unless it's given another.
pub fn wait_until_start() { wait_until("2027-03-06T10:00:00Z") }
pub fn wait_until_end() { wait_until("2027-03-06T12:00:00Z") }
