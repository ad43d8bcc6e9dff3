// Reading back how a workshop stands, and what was mailed.
import server/scenarios { OutgoingCall, anonymous, checkpoint, last_as_reply, wait }
import ../../share/seating { Seats }
import ../catalog
import ../desk { Guest }
import ./accounts { signed_in }

// The sizes of the seated parties, and then those of the waiting.
pub fn sizes_in(id: Str) -> (List<Seats>, List<Seats>) {
  board = anonymous().send(Server.catalog.one(id)).board
  (board.seated().map(it => it.size), board.waiting().map(it => it.size))
}

pub fn seats_in(id: Str) -> Int { anonymous().send(Server.catalog.one(id)).board.terms.seats }

// The notes on the roster, in the order of the tickets.
pub fn notes_in(id: Str) -> List<Text> {
  signed_in("admin").send(Server.desk.guests(id)).map(it => it.note)
}

// Each party's ticket, name, size and standing, with a star for each pass.
pub fn roster(id: Str) -> List<Text> { signed_in("admin").send(Server.desk.guests(id)).map(drawn) }

fn drawn(guest: Guest) -> Text {
  place = guest.place
  var words = Text("{place.ticket} {guest.name}{place.size}{"*".repeat(place.passes)}")
  words.add(match (place.absence, place.position) {
    (some(_), _) => " absent"
    (none, some(_)) => " waiting"
    (none, none) => " seated"
  })

  if place.saved_seats is some(saved) { words.add(", {saved} saved") }
  if guest.is_checked_in { words.add(", here") }
  words
}

// Returns who was mailed during a step and the half hour after it, with each mail's first sentence.
pub fn mail_after(step: fn()) -> List<Text> {
  describe_mail(step, sent => Text(last_as_reply([sent]).body.cut('.').0))
}

// The same, with each mail's subject.
pub fn subjects_after(step: fn()) -> List<Text> {
  describe_mail(step, sent => sent.header("subject"))
}

fn describe_mail(step: fn(), describe: fn(OutgoingCall) -> Text) -> List<Text> {
  since = checkpoint()
  step()
  wait(30m)
  ["admin", "ann", "bo", "cy", "di", "ed"].flat_map(name => {
    since.outgoing_calls("MAIL {name}@example.com").map(sent => Text("{name}: {describe(sent)}"))
  })
}
