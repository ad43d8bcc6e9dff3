// A line as anyone may see it. It has tickets and sizes, and doesn't say whose they are.
import ./line { Line }
import ./seating { Absence, Party, Seats, Terms, taken_seats }

pub data Place {
  key ticket: Int,
  size: Seats,
  passes: Int,
  position: Int?,     // This is 1 at the front of the line, and none unless it's waiting.
  saved_seats: Int?,  // Only the party that seats are being saved for has this.
  absence: Absence? = none,
}

pub fn Place.is_seated(self) -> Bool { @position is none and @absence is none }

// What a decision about a party depends on. Its position is left out, since that keeps moving.
pub data Booking { ticket: Int, size: Int, is_seated: Bool }

pub fn Booking.new(party: Party) -> Booking {
  Booking { ticket: party.ticket, size: party.size, is_seated: party.is_seated }
}

pub fn Place.booking(self) -> Booking {
  Booking { ticket: @ticket, size: @size, is_seated: @is_seated() }
}

// `am_checked_in` is about the viewer's own party. Nobody else's check-in is here.
pub data Board {
  terms: Terms,
  places: List<Place>,
  my_ticket: Int?,
  am_checked_in: Bool = false,
  has_had_last_call: Bool = false,
}

pub fn Board.new(line: Line, viewer_id: Str?) -> Board {
  claim result.terms == line.terms and result.places.size == line.parties.size
  claim every i, place in result.places { is_true_to(line, i, place) }

  // The viewer's own party is marked as theirs, and no other is.
  claim every party in line.parties {
    (result.my_ticket == party.ticket) == (viewer_id is some(id) and party.patron_id == id)
  }

  claim result.am_checked_in
    == any party in line.parties { result.my_ticket == party.ticket and party.is_checked_in() }

  mine = if viewer_id is some(id) { line.party_of(id) } else { none }
  Board {
    terms: line.terms,
    places: places_in(line),
    my_ticket: mine?.ticket,
    am_checked_in: mine?.is_checked_in() == true,
    has_had_last_call: line.has_had_last_call,
  }
}

// Returns each party's place, in the order of `line.parties`.
pub fn places_in(line: Line) -> List<Place> {
  claim result.size == line.parties.size
  claim every i, place in result { is_true_to(line, i, place) }

  empty_seats = line.terms.seats - taken_seats(line.parties)
  saving_for = line.parties.find_where(party => party.is_at_limit(line.terms))
  var places = List<Place>(), waiting = 0
  for i, party in line.parties {
    if party.is_waiting() { waiting += 1 }
    places.push(Place {
      ticket: party.ticket,
      size: party.size,
      passes: party.passes,
      position: if party.is_waiting() { waiting } else { none },
      saved_seats: if saving_for == i { empty_seats } else { none },
      absence: if party.attendance is :absent(loss) { loss } else { none },
    })
  }

  places
}

// A position counts the waiting parties up to this one. All the empty seats are saved for the first
// waiting party that's at the limit.
spec fn is_true_to(line: Line, i: Int, place: Place) -> Bool {
  (party, ahead, limit) = (line.parties[i], line.parties[..i], line.terms.pass_limit)
  is_first_at_limit = party.is_waiting()
    and party.passes == limit
    and ahead.all(it => not it.is_waiting() or it.passes < limit)
  (place.ticket, place.size, place.passes) == (party.ticket, party.size, party.passes)
    and place.is_seated() == party.is_seated
    and (place.position is not none) == party.is_waiting()
    and (not party.is_waiting() or place.position == 1 + ahead.count(it => it.is_waiting()))
    and (place.absence is not none) == party.is_absent()
    and (place.absence == :lost_seats) == (party.attendance is :absent(:lost_seats))
    and (place.saved_seats is not none) == is_first_at_limit
    and (not is_first_at_limit or place.saved_seats == line.terms.seats - taken_seats(line.parties))
}

pub fn Board.mine(self) -> Place? { @places.first_where(place => @my_ticket == place.ticket) }
pub fn Board.seated(self) -> List<Place> { @places.filter(place => place.is_seated()) }
pub fn Board.waiting(self) -> List<Place> { @places.filter(place => place.position is not none) }

pub fn Board.saving_for(self) -> Place? {
  @places.first_where(place => place.saved_seats is not none)
}

pub fn Board.taken_seats(self) -> Int { @seated().sum(place => place.size) }
pub fn Board.saved_seats(self) -> Int { @places.sum(place => place.saved_seats else 0) }

// The seats that a newcomer could take.
pub fn Board.free_seats(self) -> Int { @terms.seats - @taken_seats() - @saved_seats() }
