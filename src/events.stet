// What has happened to a line. Events name tickets and never people, so anyone may read them.
import ../share/board { Board }
import ../share/line { Line }
import ../share/seating { Absence, Party }

pub type Event =
  | signed_up(ticket: Int, size: Int)
  | left(ticket: Int, size: Int)
  | removed(ticket: Int, size: Int)
  | shrank(ticket: Int, size: Int)
  | grew(ticket: Int, size: Int, new_ticket: Int)
  | seated(ticket: Int, size: Int, passed_tickets: List<Int>)
  | saving_began(ticket: Int, size: Int)
  | seats_set(seats: Int)
  | limit_set(pass_limit: Int)
  | largest_party_set(largest_party: Int?)
  | last_call
  | absent(ticket: Int, size: Int, loss: Absence)
  | came_late(ticket: Int, size: Int, new_ticket: Int)
  | walked_in(ticket: Int, size: Int)

pub data Entry { at: Moment, event: Event }

// Returns what the user did to the line, and then what followed from that.
pub fn between(was: Line, now: Line, user_id: Str) -> List<Event> {
  var events = List<Event>()
  if now.terms.seats != was.terms.seats { events.push(:seats_set(now.terms.seats)) }
  if now.terms.pass_limit != was.terms.pass_limit { events.push(:limit_set(now.terms.pass_limit)) }
  if now.terms.largest_party != was.terms.largest_party {
    events.push(:largest_party_set(now.terms.largest_party))
  }

  if now.has_had_last_call and not was.has_had_last_call { events.push(:last_call) }
  events += was.parties.filter_map(earlier => change_to(earlier, now, user_id))
  for party in now.parties {
    if party.ticket > was.last_ticket and was.party_of(party.patron_id) is none {
      events.push(
        if party.is_walk_in() {
          :walked_in(party.ticket, party.size)
        } else {
          :signed_up(party.ticket, party.size)
        }
      )
    }
  }

  events + outcomes(was, now)
}

fn change_to(earlier: Party, now: Line, user_id: Str) -> Event? {
  match now.party_of(earlier.patron_id) {
    none if earlier.patron_id == user_id => :left(earlier.ticket, earlier.size)
    none => :removed(earlier.ticket, earlier.size)
    some(party) if party.size < earlier.size => :shrank(earlier.ticket, party.size)
    some(party) if party.size > earlier.size => :grew(earlier.ticket, party.size, party.ticket)
    some(Party { attendance: :absent(loss), .. }) if not earlier.is_absent() =>
      :absent(earlier.ticket, earlier.size, loss)
    some(party) if earlier.is_absent() and not party.is_absent() =>
      :came_late(earlier.ticket, party.size, party.ticket)
    some(_) => none
  }
}

fn outcomes(was: Line, now: Line) -> List<Event> {
  board = Board(now, none)
  waiting = board.waiting().map(it => it.ticket)
  var events = now.seated_since(was)
    .map(it => Event.seated(it.ticket, it.size, waiting.filter(ticket => ticket < it.ticket)))

  if board.saving_for() is some(place) and Board(was, none).saving_for()?.ticket != place.ticket {
    events.push(:saving_began(place.ticket, place.size))
  }

  events
}
