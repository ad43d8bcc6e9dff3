// What patrons do with their parties.
import calls { Seen }
import server/scenarios { TestClient }
import ../../share/board { Booking, Place }
import ../../share/seating { PassLimit, Seats }
import ../catalog
import ../parties { Note }
import ./accounts { joined }

// No workshop has a higher limit, so a call that was shown this one is never refused for it.
pub const any_limit: PassLimit = 20

// Has a new patron sign up.
pub fn signed_up(name: Str, id: Str, size: Seats, note: Note = "") -> TestClient {
  patron = joined(name)
  patron.send(Server.parties.sign_up(id, any_limit, size, note))
  patron
}

pub fn place_of(patron: TestClient, id: Str) -> Place {
  patron.send(Server.catalog.one(id)).board.mine() else panic("they have no party")
}

pub fn booking_of(patron: TestClient, id: Str) -> Seen<Booking> {
  Seen.of(place_of(patron, id).booking())
}

pub fn drop_out(patron: TestClient, id: Str) {
  patron.send(Server.parties.leave(id, booking_of(patron, id)))
}

pub fn change_size(patron: TestClient, id: Str, size: Seats) {
  patron.send(Server.parties.resize(id, any_limit, booking_of(patron, id), size, true))
}
