// Compares the whole server with a librarian's paper list, written from NOTES.md alone. The rules
// in state.stet would pass a server that refused everything, or saved a size that wasn't asked for.
import calls { Edit, Seen }
import random
import sim
import server/scenarios { Call, TestClient, kill, start }
import ../share/board { Board, Booking, Place }
import ../share/seating { Terms }
import ./account { joined, signed_in }
import ./catalog
import ./desk
import ./main { play }
import ./parties { Forecast, full_workshop, race }
import ./posting { Details }
import ./workshop { sample_listing }

with scenarios

type Patron = ann | bo | cy | di | ed | flo
type SmallParty = Int where 1 <= it <= 7
type FewSeats = Int where 4 <= it <= 12
type FewPasses = Int where 0 <= it <= 2

// A patron who has no party signs up by `set_size`.
type Action =
  | set_size(Patron, SmallParty, may_lose_seats: Bool)
  | leave(Patron)
  | remove(Patron)
  | set_seats(FewSeats)
  | set_limit(FewPasses)
  | set_largest(SmallParty?)

data Row {
  who: Patron,
  ticket: Int,
  size: Int,
  note: Text = "",
  passes: Int = 0,
  is_seated: Bool = false,
}

data Paper {
  seats: Int,
  limit: Int,
  largest: SmallParty? = none,
  rows: List<Row> = [],
  tickets_used: Int = 0,
  just_passed: Map<Patron, Int> = Map(),  // How many parties each passed in the latest action.
}

fn Paper.row_of(self, who: Patron) -> Row? { @rows.first_where(it => it.who == who) }
fn Paper.waiting(self) -> List<Row> { @rows.filter(it => not it.is_seated) }
fn Paper.empty_seats(self) -> Int { @seats - @rows.filter(it => it.is_seated).sum(it => it.size) }

// Someone who has no party has ticket 0.
fn Paper.booking_of(self, who: Patron) -> Booking {
  row = @row_of(who) else Row { who, ticket: 0, size: 1 }
  Booking { ticket: row.ticket, size: row.size, is_seated: row.is_seated }
}

// Seats the first party that can be, and then starts again from the top.
fn Paper.offer_seats(edit self) {
  var skipped = List<Patron>()
  for candidate in @waiting() {
    if candidate.size <= @empty_seats() {
      for edit row in @rows {
        if row.who == candidate.who { row.is_seated = true }
        if skipped.has(row.who) { row.passes += 1 }
      }

      @just_passed[candidate.who] = skipped.size
      return @offer_seats()
    }

    if candidate.passes == @limit { return }
    skipped.push(candidate.who)
  }
}

// Only a new party takes `first_note`.
fn Paper.set_size(edit self, who: Patron, size: Int, first_note: Str) {
  earlier = @row_of(who)
  if size <= (earlier?.size else 0) {
    for edit row in @rows {
      if row.who == who { row.size = size }
    }
  } else {
    @tickets_used += 1
    @rows.retain(it => it.who != who)
    note = earlier?.note else Text(first_note)
    @rows.push(Row { who, ticket: @tickets_used, size, note, passes: earlier?.passes else 0 })
  }

  @offer_seats()
}

// Returns none if the action is refused.
fn Paper.after(self, action: Action) -> Paper? {
  var paper = Paper { ..self, just_passed: Map() }
  match action {
    :set_size(who, size, may_lose_seats) => {
      is_new_or_larger = size > (@row_of(who)?.size else 0)
      if is_new_or_larger and @largest is some(largest) and size > largest { return none }
      paper.set_size(who, size, "From {who.name}")
      has_lost_seats = @booking_of(who).is_seated and not paper.booking_of(who).is_seated
      if has_lost_seats and not may_lose_seats { return none }
    }
    :leave(who) | :remove(who) => {
      _ = try @row_of(who)
      paper.rows.retain(it => it.who != who)
    }
    :set_seats(seats) => paper.seats = seats
    :set_limit(limit) => paper.limit = limit
    :set_largest(largest) => paper.largest = largest
  }

  if paper.empty_seats() < 0 or (paper.limit > @limit and not @waiting().is_empty()) { return none }
  if paper.rows.any(it => it.size > paper.seats or it.passes > paper.limit) { return none }
  paper.offer_seats()
  paper
}

fn Paper.terms(self) -> Terms {
  Terms { seats: @seats, pass_limit: @limit, largest_party: @largest }
}

fn Paper.place_of(self, row: Row) -> Place {
  is_saved_for = @waiting().first_where(it => it.passes == @limit) == row
  Place {
    ticket: row.ticket,
    size: row.size,
    passes: row.passes,
    position: @waiting().find(row).map(index => index + 1),
    saved_seats: if is_saved_for { @empty_seats() } else { none },
  }
}

fn Paper.boards(self) -> List<Board> {
  places = @rows.map(row => @place_of(row))
  Patron.all.map(who => Board { terms: @terms(), places, my_ticket: @row_of(who)?.ticket })
}

// A workshop on the real server, and a client for each Patron.
data Library { id: Text, patrons: List<TestClient>, admin: TestClient }

// Both begin with a line, since a few drawn actions would seldom build one.
fn open_both(limit: Int) -> (Library, Paper) {
  var paper = Paper { seats: 6, limit }
  for i, (size, note) in [(4, ""), (2, ""), (5, "One wheelchair"), (2, "")] {
    paper.set_size(Patron.all[i], size, note)
  }

  full = full_workshop(pass_limit: limit)
  patrons: List<TestClient> = [full.ann, full.bo, full.cy, full.di, joined("ed"), joined("flo")]
  (Library { id: full.id, patrons, admin: signed_in("admin") }, paper)
}

fn Library.boards(self) -> List<Board> {
  @patrons.map(patron => patron.send(Server.catalog.one(@id)).board)
}

// The call that someone would make from a screen that shows this list.
fn Library.call_for(self, action: Action, shown: Paper) -> Call {
  match action {
    :set_size(who, size, _) if shown.row_of(who) is none =>
      @patrons[Int(who)].new_call(Server.parties.sign_up(@id, shown.limit, size, "From {who.name}"))
    :set_size(who, size, may_lose_seats) => {
      seen = Seen.of(shown.booking_of(who))
      @patrons[Int(who)].new_call(
        Server.parties.resize(@id, shown.limit, seen, size, may_lose_seats)
      )
    }
    :leave(who) =>
      @patrons[Int(who)].new_call(Server.parties.leave(@id, Seen.of(shown.booking_of(who))))
    :remove(who) => @admin.new_call(Server.desk.remove(@id, Seen.of(shown.booking_of(who))))
    :set_seats(seats) => @editing(shown.terms(), Terms { ..shown.terms(), seats })
    :set_limit(pass_limit) => @editing(shown.terms(), Terms { ..shown.terms(), pass_limit })
    :set_largest(largest_party) => @editing(shown.terms(), Terms { ..shown.terms(), largest_party })
  }
}

fn Library.editing(self, was: Terms, terms: Terms) -> Call {
  details = Details { listing: sample_listing(), time_zone: "UTC", terms: was }
  @admin.new_call(Server.posting.update(@id, Edit.of(details, Details { ..details, terms })))
}

fn check_forecast(library: Library, paper: Paper, who: Patron, size: SmallParty) {
  (patron, asking) = (library.patrons[Int(who)], Server.parties.forecast(library.id, size))
  after = paper.after(:set_size(who, size, true)) else {
    expect patron.send(asking) fails e and e.kind is :invalid
    return
  }

  row = after.row_of(who) else panic("they have just been listed")
  parties_passed = after.just_passed.get(who) else 0
  expect patron.send(asking) == Forecast { place: after.place_of(row), parties_passed }
}

type Actions = List<Action> where it.size <= 30

test "the server does and foretells what a paper list would" (limit: FewPasses, actions: Actions) {
  set_time_limit(2m)
  play(() => {
    (library, first) = open_both(limit)
    var paper = first
    for action in actions {
      if action is :set_size(who, size, _) { check_forecast(library, paper, who, size) }

      after = paper.after(action)
      expect library.call_for(action, paper).send().status()
        == if after is none { 400 } else { 200 }
      paper = after else paper
      expect library.boards() == paper.boards()
    }

    kill()
    start([])
    expect library.boards() == paper.boards()
    expect library.admin.send(Server.desk.guests(library.id))
        .map(it => (it.name, it.place, it.note))
      == paper.rows.map(row => (Text(row.who.name), paper.place_of(row), row.note))
  })
}

// Each of these frees seats, wants them, or changes something that another depends on.
const rivals: [Action] = [
  :leave(:ann),
  :leave(:bo),
  :leave(:di),
  :remove(:cy),
  :set_size(:bo, 3, false),
  :set_size(:cy, 4, true),
  :set_size(:di, 3, true),
  :set_size(:ed, 1, true),
  :set_size(:ed, 2, true),
  :set_seats(9),
  :set_largest(2),
]

// Takes the actions one at a time, though all were chosen from this list. Returns none unless just
// those that are marked as accepted would be.
fn Paper.after_each(self, outcomes: [(Action, Bool)]) -> Paper? {
  var paper = copy self
  for (action, is_accepted) in outcomes {
    is_stale = match action {
      :set_size(who, _, _) | :leave(who) | :remove(who) => paper.booking_of(who) != @booking_of(who)
      else => paper.terms() != @terms()
    }

    after = if is_stale { none } else { paper.after(action) }
    if is_accepted != (after is not none) { return none }
    paper = after else paper
  }

  paper
}

test "three changes at once end as they would have one at a time" (seed: sim.Seed) {
  set_time_limit(2m)
  var rng = random.new(seed), actions: List<Action> = rivals
  rng.shuffle(edit actions)
  play(() => {
    (library, shown) = open_both(1)
    racing = actions[..3].map(action => library.call_for(action, shown))
    statuses = simulate(only: [], () => race(seed, racing)).map(reply => reply.status())
    expect statuses.all(status => status is 200 | 400 | 409)

    boards = library.boards()
    orders = [[0, 1, 2], [0, 2, 1], [1, 0, 2], [1, 2, 0], [2, 0, 1], [2, 1, 0]]
    expect orders.any(order => {
      shown.after_each(order.map(i => (actions[i], statuses[i] == 200)))?.boards() == boards
    })
  })
}
