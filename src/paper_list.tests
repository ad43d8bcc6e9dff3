// Compares the whole server with a librarian's paper list, written from NOTES.md alone. The rules
// in state.stet would pass a server that refused everything, or saved a size that wasn't asked for.
import calls { Edit, Seen }
import random
import sim
import server/scenarios { Call, TestClient, kill, start }
import ../share/board { Board, Booking, Place }
import ../share/seating { Absence, Terms }
import ./catalog
import ./desk
import ./door { LastCall }
import ./main { play }
import ./parties { Forecast }
import ./posting { Details }
import ./turnout { Turnout }
import ./workshop { sample_listing }
import ./helpers/accounts { joined, signed_in }
import ./helpers/clock { wait_until }
import ./helpers/races { race }
import ./helpers/workshops { full_workshop }

with scenarios

type Patron = ann | bo | cy | di | ed | flo
type SmallParty = Int where 1 <= it <= 7
type FewSeats = Int where 4 <= it <= 12
type FewPasses = Int where 0 <= it <= 2

// A patron who has no party signs up by `set_size`.
type Action =
  | set_size(Patron, SmallParty, may_lose_seats: Bool)
  | leave(Patron)
  | remove(Patron)
  | set_seats(FewSeats)
  | set_limit(FewPasses)
  | set_largest(SmallParty?)

data Row {
  who: Patron,
  ticket: Int,
  size: Int,
  note: Text = "",
  passes: Int = 0,
  is_seated: Bool = false,
  is_here: Bool = false,
  absence: Absence? = none,
  is_walk_in: Bool = false,  // It's then only a namesake of that patron.
}

data Paper {
  seats: Int,
  limit: Int,
  largest: SmallParty? = none,
  rows: List<Row> = [],
  tickets_used: Int = 0,
  has_started: Bool = false,
  has_had_last_call: Bool = false,
  just_passed: Map<Patron, Int> = Map(),  // How many parties each passed in the latest action.
}

fn Paper.row_of(self, who: Patron) -> Row? { @rows.first_where(it => it.who == who) }
fn Paper.waiting(self) -> List<Row> { @rows.filter(it => not it.is_seated and it.absence is none) }
fn Paper.empty_seats(self) -> Int { @seats - @rows.filter(it => it.is_seated).sum(it => it.size) }

// Someone who has no party has ticket 0.
fn Paper.booking_of(self, who: Patron) -> Booking {
  row = @row_of(who) else Row { who, ticket: 0, size: 1 }
  Booking { ticket: row.ticket, size: row.size, is_seated: row.is_seated }
}

// Seats the first party that can be, and then starts again from the top.
fn Paper.offer_seats(edit self) {
  var skipped = List<Patron>()
  for candidate in @waiting() {
    if candidate.size <= @empty_seats() {
      for edit row in @rows {
        if row.who == candidate.who { row.is_seated = true }
        if skipped.has(row.who) { row.passes += 1 }
      }

      @just_passed[candidate.who] = skipped.size
      return @offer_seats()
    }

    if candidate.passes == @limit { return }
    skipped.push(candidate.who)
  }
}

// Only a new party takes `first_note`.
fn Paper.set_size(edit self, who: Patron, size: Int, first_note: Str) {
  earlier = @row_of(who)
  if size <= (earlier?.size else 0) {
    for edit row in @rows {
      if row.who == who { row.size = size }
    }
  } else {
    @tickets_used += 1
    @rows.retain(it => it.who != who)
    note = earlier?.note else Text(first_note)
    @rows.push(Row { who, ticket: @tickets_used, size, note, passes: earlier?.passes else 0 })
  }

  @offer_seats()
}

// Returns none if the action is refused.
fn Paper.after(self, action: Action) -> Paper? {
  var paper = Paper { ..self, just_passed: Map() }
  match action {
    :set_size(who, size, may_lose_seats) => {
      is_new_or_larger = size > (@row_of(who)?.size else 0)
      if is_new_or_larger and @largest is some(largest) and size > largest { return none }
      paper.set_size(who, size, "From {who.name}")
      has_lost_seats = @booking_of(who).is_seated and not paper.booking_of(who).is_seated
      if has_lost_seats and not may_lose_seats { return none }
    }
    :leave(who) | :remove(who) => {
      _ = try @row_of(who)
      paper.rows.retain(it => it.who != who)
    }
    :set_seats(seats) => paper.seats = seats
    :set_limit(limit) => paper.limit = limit
    :set_largest(largest) => paper.largest = largest
  }

  if paper.empty_seats() < 0 or (paper.limit > @limit and not @waiting().is_empty()) { return none }
  if paper.rows.any(it => it.size > paper.seats or it.passes > paper.limit) { return none }
  paper.offer_seats()
  paper
}

fn Paper.terms(self) -> Terms {
  Terms { seats: @seats, pass_limit: @limit, largest_party: @largest }
}

fn Paper.place_of(self, row: Row) -> Place {
  is_saved_for = @waiting().first_where(it => it.passes == @limit) == row
  Place {
    ticket: row.ticket,
    size: row.size,
    passes: row.passes,
    position: @waiting().find(row).map(index => index + 1),
    saved_seats: if is_saved_for { @empty_seats() } else { none },
    absence: row.absence,
  }
}

fn Paper.boards(self) -> List<Board> {
  places = @rows.map(row => @place_of(row))
  Patron.all.map(who => {
    own = @rows.first_where(it => it.who == who and not it.is_walk_in)
    Board {
      terms: @terms(),
      places,
      my_ticket: own?.ticket,
      am_checked_in: own?.is_here == true,
      has_had_last_call: @has_had_last_call,
    }
  })
}

// A workshop on the real server, and a client for each Patron.
data Library { id: Text, patrons: List<TestClient>, admin: TestClient }

// Both begin with a line, since a few drawn actions would seldom build one.
fn open_both(limit: Int) -> (Library, Paper) {
  var paper = Paper { seats: 6, limit }
  for i, (size, note) in [(4, ""), (2, ""), (5, "One wheelchair"), (2, "")] {
    paper.set_size(Patron.all[i], size, note)
  }

  full = full_workshop(pass_limit: limit)
  patrons: List<TestClient> = [full.ann, full.bo, full.cy, full.di, joined("ed"), joined("flo")]
  (Library { id: full.id, patrons, admin: signed_in("admin") }, paper)
}

fn Library.boards(self) -> List<Board> {
  @patrons.map(patron => patron.send(Server.catalog.one(@id)).board)
}

// The call that someone would make from a screen that shows this list.
fn Library.call_for(self, action: Action, shown: Paper) -> Call {
  match action {
    :set_size(who, size, _) if shown.row_of(who) is none =>
      @patrons[Int(who)].new_call(Server.parties.sign_up(@id, shown.limit, size, "From {who.name}"))
    :set_size(who, size, may_lose_seats) => {
      seen = Seen.of(shown.booking_of(who))
      @patrons[Int(who)].new_call(
        Server.parties.resize(@id, shown.limit, seen, size, may_lose_seats)
      )
    }
    :leave(who) =>
      @patrons[Int(who)].new_call(Server.parties.leave(@id, Seen.of(shown.booking_of(who))))
    :remove(who) => @admin.new_call(Server.desk.remove(@id, Seen.of(shown.booking_of(who))))
    :set_seats(seats) => @editing(shown.terms(), Terms { ..shown.terms(), seats })
    :set_limit(pass_limit) => @editing(shown.terms(), Terms { ..shown.terms(), pass_limit })
    :set_largest(largest_party) => @editing(shown.terms(), Terms { ..shown.terms(), largest_party })
  }
}

fn Library.editing(self, was: Terms, terms: Terms) -> Call {
  details = Details { listing: sample_listing(), time_zone: "UTC", terms: was }
  @admin.new_call(Server.posting.update(@id, Edit.of(details, Details { ..details, terms })))
}

fn check_forecast(library: Library, paper: Paper, who: Patron, size: SmallParty) {
  (patron, asking) = (library.patrons[Int(who)], Server.parties.forecast(library.id, size))
  after = paper.after(:set_size(who, size, true)) else {
    expect patron.send(asking) fails e and e.kind is :invalid
    return
  }

  row = after.row_of(who) else panic("they have just been listed")
  parties_passed = after.just_passed.get(who) else 0
  expect patron.send(asking) == Forecast { place: after.place_of(row), parties_passed }
}

type Actions = List<Action> where it.size <= 30

test "the server does and foretells what a paper list would" (limit: FewPasses, actions: Actions) {
  set_time_limit(2m)
  play(() => {
    (library, first) = open_both(limit)
    var paper = first
    for action in actions {
      if action is :set_size(who, size, _) { check_forecast(library, paper, who, size) }

      after = paper.after(action)
      expect library.call_for(action, paper).send().status()
        == if after is none { 400 } else { 200 }
      paper = after else paper
      expect library.boards() == paper.boards()
    }

    kill()
    start([])
    expect library.boards() == paper.boards()
    expect library.admin.send(Server.desk.guests(library.id))
        .map(it => (it.name, it.place, it.note))
      == paper.rows.map(row => (Text(row.who.name), paper.place_of(row), row.note))
  })
}

// What's tried between the start and the end. A race before the start has only `usual` ones.
type DoorAction =
  | usual(Action)
  | check_in(Patron)
  | undo(Patron)
  | walk_in(Patron, SmallParty)
  | last_call
  | add_chairs(Patron)

// Returns none if the action is refused.
fn Paper.at_door(self, action: DoorAction) -> Paper? {
  var paper = copy self
  match action {
    :usual(:remove(who)) => return @after(:remove(who))
    :usual(:leave(who)) => {
      row = try @row_of(who)
      return if row.is_walk_in or row.absence is not none { none } else { @after(:leave(who)) }
    }
    :usual(:set_size(who, size, _)) => {
      row = try @row_of(who)
      if row.is_walk_in or row.absence is not none or size > row.size { return none }
      paper.set_size(who, size, "")
    }
    :usual(_) => return none
    :check_in(who) => {
      row = try @row_of(who)
      if row.absence is not none {
        paper.tickets_used += 1
        paper.rows.retain(it => it.who != who)
        paper.rows.push(Row { ..row, ticket: paper.tickets_used, absence: none })
      }

      paper.mark(who, true)
    }
    :undo(who) => {
      if @has_had_last_call or @row_of(who) is none { return none }
      paper.mark(who, false)
    }
    :walk_in(who, size) => {
      if size > @seats or size > (@largest else size) { return none }
      paper.tickets_used += 1
      paper.rows.push(Row {
        who,
        ticket: paper.tickets_used,
        size,
        is_here: true,
        is_walk_in: true,
      })
    }
    :last_call => {
      if @has_had_last_call { return none }
      paper.has_had_last_call = true
      for edit row in paper.rows {
        if row.is_here { continue }
        row.absence = if row.is_seated { Absence.lost_seats } else { Absence.lost_place }
        row.is_seated = false
      }
    }
    :add_chairs(who) => {
      chosen = try @waiting().first_where(it => it.who == who and it.is_here)
      passed = @waiting().filter(it => it.ticket < chosen.ticket)
      if passed.any(it => it.passes == @limit or it.size <= chosen.size) { return none }
      paper.seats += @shortfall(who)
      for edit row in paper.rows {
        if passed.has(row) { row.passes += 1 }
        if row.who == who { row.is_seated = true }
      }
    }
  }

  paper.offer_seats()
  paper
}

fn Paper.shortfall(self, who: Patron) -> Int { @booking_of(who).size - @empty_seats() }

fn Paper.mark(edit self, who: Patron, is_here: Bool) {
  for edit row in @rows {
    if row.who == who { row.is_here = is_here }
  }
}

// The tickets that wait now, and would be seated after this action.
fn Paper.seated_by(self, action: DoorAction) -> List<Int> {
  after = @at_door(action) else return []
  @waiting().filter(it => after.booking_of(it.who).is_seated).map(it => it.ticket)
}

fn Paper.last_call(self) -> LastCall {
  absent = @rows.filter(it => not it.is_here).map(it => it.ticket)
  LastCall { absent, seated: @seated_by(:last_call) }
}

fn Paper.turnout(self) -> Turnout? {
  var people = Turnout { attended: 0, no_shows: 0 }
  for row in @rows {
    if row.is_here and row.is_seated { people.attended += row.size }
    if row.absence == :lost_seats { people.no_shows += row.size }
  }

  if @has_had_last_call or @rows.any(it => it.is_here) { people } else { none }
}

fn Library.door_call_for(self, action: DoorAction, shown: Paper) -> Call {
  match action {
    :usual(usual) => @call_for(usual, shown)
    :check_in(who) => @admin.new_call(Server.door.check_in(@id, shown.booking_of(who).ticket))
    :undo(who) => @admin.new_call(Server.door.undo_check_in(@id, shown.booking_of(who).ticket))
    :walk_in(who, size) => @admin.new_call(Server.door.add_walk_in(@id, who.name, size))
    :last_call => @admin.new_call(Server.door.call_last(@id, Seen.of(shown.last_call())))
    :add_chairs(who) => @admin.new_call(
      Server.door.add_chairs(@id, shown.booking_of(who).ticket, Seen.of(shown.shortfall(who)))
    )
  }
}

fn take_at_door(library: Library, edit paper: Paper, action: DoorAction) {
  // The paper list tells its rows apart by name.
  if action is :walk_in(who, _) and paper.row_of(who) is not none { return }

  after = paper.at_door(action)
  expect library.door_call_for(action, paper).send().status()
    == if after is none { 400 } else { 200 }
  paper = after else paper
  expect library.boards() == paper.boards()
  expect library.admin.send(Server.desk.attendance(library.id)) == paper.turnout()

  status = library.admin.send(Server.door.status(library.id))
  expect status.last_call == if paper.has_had_last_call { none } else { some(paper.last_call()) }
  saving_for = paper.waiting().first_where(it => it.passes == paper.limit)
  expect status.held_back
    == (saving_for.map(it => paper.seated_by(:usual(:remove(it.who)))) else [])
  for row in paper.waiting() {
    asking = Server.door.chairs_needed(library.id, row.ticket)
    if paper.at_door(:add_chairs(row.who)) is none {
      expect library.admin.send(asking) fails e and e.kind is :invalid
    } else {
      expect library.admin.send(asking) == paper.shortfall(row.who)
    }
  }
}

// Lets time pass until just after the start, and checks these patrons in.
fn open_door(library: Library, edit paper: Paper, have_come: [Patron]) {
  wait_until("2027-03-06T10:05:00Z")
  paper.has_started = true
  for who in have_come { take_at_door(library, edit paper, :check_in(who)) }
}

type FewActions = List<Action> where it.size <= 8
type DoorActions = List<DoorAction> where it.size <= 20

test "the door does and foretells what a paper list would" (
  limit: FewPasses,
  earlier: FewActions,
  have_come: [Bool; 6],
  actions: DoorActions,
) {
  set_time_limit(2m)
  play(() => {
    (library, first) = open_both(limit)
    var paper = first
    for action in earlier {
      _ = library.call_for(action, paper).send()
      paper = paper.after(action) else paper
    }

    open_door(library, edit paper, Patron.all.filter(who => have_come[Int(who)]))
    for action in actions { take_at_door(library, edit paper, action) }

    kill()
    start([])
    expect library.admin.send(Server.desk.guests(library.id))
        .map(it => (it.name, it.place, it.note, it.is_checked_in, it.is_walk_in))
      == paper.rows.map(
        row => (Text(row.who.name), paper.place_of(row), row.note, row.is_here, row.is_walk_in)
      )
  })
}

// Returns none if an action is refused, or depends on something that has changed since `shown`.
fn Paper.after_choosing(self, action: DoorAction, shown: Paper) -> Paper? {
  is_stale = match action {
    :usual(:set_size(who, _, _) | :leave(who) | :remove(who)) =>
      @booking_of(who) != shown.booking_of(who)
    :usual(_) => @terms() != shown.terms()
    :last_call => @last_call() != shown.last_call()
    :add_chairs(who) => @shortfall(who) != shown.shortfall(who)
    else => false
  }

  if is_stale { return none }
  if action is :usual(usual) and not @has_started { @after(usual) } else { @at_door(action) }
}

// Takes the actions one at a time, though all were chosen from this list. Returns none unless just
// those that are marked as accepted would be.
fn Paper.after_each(self, outcomes: [(DoorAction, Bool)]) -> Paper? {
  var paper = copy self
  for (action, is_accepted) in outcomes {
    after = paper.after_choosing(action, self)
    if is_accepted != (after is not none) { return none }
    paper = after else paper
  }

  paper
}

const orders = [[0, 1, 2], [0, 2, 1], [1, 0, 2], [1, 2, 0], [2, 0, 1], [2, 1, 0]]

// Sends the first three actions at once, and checks that some order of them explains the result.
fn check_race(seed: sim.Seed, library: Library, shown: Paper, actions: [DoorAction]) {
  racing = actions[..3].map(action => library.door_call_for(action, shown))
  statuses = simulate(only: [], () => race(seed, racing)).map(reply => reply.status())
  expect statuses.all(status => status is 200 | 400 or (status == 409 and not shown.has_started))

  boards = library.boards()
  expect orders.any(order => {
    shown.after_each(order.map(i => (actions[i], statuses[i] == 200)))?.boards() == boards
  })
}

fn shuffled(seed: sim.Seed, take actions: List<DoorAction>) -> List<DoorAction> {
  var rng = random.new(seed)
  rng.shuffle(edit actions)
  actions
}

// Each of these frees seats, wants them, or changes something that another depends on.
const rivals: [Action] = [
  :leave(:ann),
  :leave(:bo),
  :leave(:di),
  :remove(:cy),
  :set_size(:bo, 3, false),
  :set_size(:cy, 4, true),
  :set_size(:di, 3, true),
  :set_size(:ed, 1, true),
  :set_size(:ed, 2, true),
  :set_seats(9),
  :set_largest(2),
]

test "three changes at once end as they would have one at a time" (seed: sim.Seed) {
  set_time_limit(2m)
  play(() => {
    (library, shown) = open_both(1)
    check_race(seed, library, shown, shuffled(seed, rivals.map(it => DoorAction.usual(it))))
  })
}

// Races this action against two of its rivals, once these patrons are checked in.
fn race_at_door(seed: sim.Seed, have_come: [Patron], action: DoorAction, others: [DoorAction]) {
  play(() => {
    (library, first) = open_both(1)
    var shown = first
    open_door(library, edit shown, have_come)
    check_race(seed, library, shown, [action] + shuffled(seed, others))
  })
}

// Each of these changes who last call would make absent or seat.
const door_rivals: [DoorAction] = [
  :check_in(:bo),
  :check_in(:cy),
  :undo(:ann),
  :undo(:di),
  :walk_in(:ed, 2),
  :usual(:leave(:ann)),
  :usual(:remove(:di)),
  :last_call,
]

test "last call and two other changes at once end as they would have one at a time" (
  seed: sim.Seed,
) {
  set_time_limit(2m)
  race_at_door(seed, [:ann, :di], :last_call, door_rivals)
}

// Each of these changes how many chairs Di takes, or whether she may have them.
const chair_rivals: [DoorAction] = [
  :add_chairs(:cy),
  :add_chairs(:di),
  :undo(:di),
  :usual(:set_size(:ann, 3, true)),
  :usual(:set_size(:cy, 2, true)),
  :usual(:leave(:bo)),
  :last_call,
]

test "chairs and two other changes at once end as they would have one at a time" (seed: sim.Seed) {
  set_time_limit(2m)
  race_at_door(seed, [:ann, :cy, :di], :add_chairs(:di), chair_rivals)
}
