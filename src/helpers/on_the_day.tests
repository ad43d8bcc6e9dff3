// What organizers do at the door, and the scenes that several tests start from.
import calls { Seen }
import test_tabs { BrowserTab }
import server/scenarios { TestClient }
import ../../share/seating { Seats }
import ../door { LastCall }
import ../workshop { Listing, o_clock, sample_listing }
import ./accounts { signed_in }
import ./clock { wait_until }
import ./patrons { signed_up }
import ./workshops { posted, workshop_with }

// Lets time pass until this time on the day, and signs an organizer in.
pub fn organizer_at(clock: Str) -> TestClient {
  wait_until("2027-03-06T{clock}:00Z")
  signed_in("admin")
}

pub fn check_in_all(organizer: TestClient, id: Str, tickets: [Int]) {
  for ticket in tickets { _ = organizer.send(Server.door.check_in(id, ticket)) }
}

pub fn last_call_shown(organizer: TestClient, id: Str) -> LastCall {
  organizer.send(Server.door.status(id)).last_call else panic("last call isn't offered")
}

pub fn make_last_call(organizer: TestClient, id: Str) {
  organizer.send(Server.door.call_last(id, Seen.of(last_call_shown(organizer, id))))
}

// Asks how many chairs it takes, and confirms.
pub fn pull_up_chairs(organizer: TestClient, id: Str, ticket: Int) {
  chairs = organizer.send(Server.door.chairs_needed(id, ticket))
  organizer.send(Server.door.add_chairs(id, ticket, Seen.of(chairs)))
}

// It's 10:05. Ann's 4 and Bo's 6 are seated, and Cy's 5, Di's 3 and Ed's 2 wait. Ann, Di and Ed
// have come.
pub fn without_bo_and_cy() -> (Text, TestClient) {
  id = workshop_with([4, 6, 5, 3, 2], notes: ["", "One wheelchair"])
  olga = organizer_at("10:05")
  check_in_all(olga, id, [1, 4, 5])
  (id, olga)
}

// Ann's 6 and Bo's 4 were seated, and all but Bo came. Last call has seated Di's 2 past Cy's 5, so
// Ed's 2 wait behind the seats that are saved for Cy.
pub fn saving_for_cy() -> (Text, TestClient) {
  id = workshop_with([6, 4, 5, 2, 2])
  olga = organizer_at("10:05")
  check_in_all(olga, id, [1, 3, 4, 5])
  make_last_call(olga, id)
  (id, olga)
}

// Ann's 7 are seated, and Bo's 5 wait. Both have come.
pub fn two_chairs_short(clock: Str = "10:05") -> (Text, TestClient) {
  id = workshop_with([7, 5])
  olga = organizer_at(clock)
  check_in_all(olga, id, [1, 2])
  (id, olga)
}

// This many parties of 1 are seated and haven't come, and as many walk-ins of 1 wait.
pub fn all_no_shows(count: Seats) -> (Text, BrowserTab) {
  id = posted(seats: count, listing: Listing { ..sample_listing(), end_time: o_clock(11) })
  for i in 0..count { _ = signed_up("patron{i}", id, 1) }
  olga = organizer_at("10:05")
  for i in 0..count { _ = olga.send(Server.door.add_walk_in(id, "Walker {i}", 1)) }
  (id, olga.open_tab("/desk/{id}/door"))
}
