// These tests break each rule in `State.rules` on purpose. The mutations never do, so nothing else
// would notice if a rule were weakened or removed.
import ../share/line { full_line, with_check_ins }
import ../share/seating { Party, Seats, Terms }
import ./workshop { Listing, o_clock, sample_listing, sample_workshop }

// Returns the rule that this edit breaks, if any. It starts from one workshop, whose line is
// `was`. Cy has left a note, and Olga is an organizer. The edit is given an entry in the history,
// and is tallied as the user's second change of the day.
fn broken_rule(
  user_id: Str,
  now: Moment = Moment.epoch(),
  was: Line = full_line(),
  make_edit: fn(edit State),
) -> Text? {
  role = if user_id == "olga" { Role.organizer } else { Role.patron }
  var before = State {}
  before.workshops.insert("1", Workshop { ..sample_workshop(), line: was })
  before.notes.insert(("1", "cy"), Private<Note>("cy", "One wheelchair"))
  before.history.insert(("1", "a"), Entry { at: now, event: :signed_up(1, 4) })
  before.tallies.insert(user_id, Tally { day: time.date(now), changes: 1 })
  var after = copy before, tx = saved_state.fake_tx(user_id, now, role.rank())
  after.tallies.put(user_id, Tally { day: time.date(now), changes: 2 })
  after.history.insert(("1", "new"), Entry { at: now, event: :left(2, 2) })
  make_edit(edit after)
  saved_state.run_rules(before, after, edit tx)
  tx.broken_rule.map(rule => Text("{rule.text()}"))
}

// The same, for saving this line in place of the workshop's.
fn broken_by_line(user_id: Str, line: Line, now: Moment = Moment.epoch()) -> Text? {
  broken_rule(user_id, now, db => db.workshops.put("1", Workshop { ..sample_workshop(), line }))
}

fn broken_between(user_id: Str, was: Line, line: Line) -> Text? {
  broken_rule(user_id, was: was, db => db.workshops.put("1", Workshop {
    ..sample_workshop(),
    line,
  }))
}

// Makes a line by hand, with none of the checks that a Line's own methods have.
fn forged(make_edit: fn(edit List<Party>)) -> Line {
  var parties = full_line().parties
  make_edit(edit parties)
  Line { ..full_line(), parties }
}

test "only an organizer can set someone else's name" {
  expect broken_rule(each("ann", "olga"), db => db.names.put("ann", "Ann")) is none
  expect broken_rule("bo", db => db.names.put("ann", "Ann")) is not none
}

test "only an organizer posts, edits or cancels" {
  workshop = sample_workshop()
  terms = Terms { seats: 20, pass_limit: 1 }
  (id, saved) = each(
    ("2", Workshop { ..workshop, line: Line { terms } }),
    ("1", Workshop { ..workshop, line: workshop.line.with_terms(terms) }),
    ("1", Workshop { ..workshop, is_canceled: true }),
  )
  expect broken_rule("olga", db => db.workshops.put(id, saved)) is none
  expect broken_rule("ann", db => db.workshops.put(id, saved))
    == "only an organizer posts, edits or cancels"
}

test "a workshop that has ended never changes" {
  ends = sample_workshop().starts + 2h
  line = each(full_line().after_leaving("di"), full_line().after_resizing("di", 1))
  expect broken_by_line("di", line, now: ends - 1ms) is none
  expect broken_by_line("di", line, now: ends)
    == "a workshop that has ended or been canceled never changes"
}

const start_rule = "from the start, nobody signs up, grows, cancels or edits, except to add chairs"

test "from the start, nobody signs up, grows, edits or cancels" {
  workshop = sample_workshop()
  (user_id, saved) = each(
    ("ed", Workshop { ..workshop, line: full_line().after_joining("ed", 1) }),
    ("di", Workshop { ..workshop, line: full_line().after_resizing("di", 3) }),
    ("olga", Workshop { ..workshop, listing: sample_listing("Zines") }),
    ("olga", Workshop { ..workshop, is_canceled: true }),
  )
  expect broken_rule(user_id, workshop.starts - 1ms, db => db.workshops.put("1", saved)) is none
  expect broken_rule(user_id, workshop.starts, db => db.workshops.put("1", saved)) == start_rule
}

test "only the person who signs up sets a party's size" {
  (owner, line) =
    each(("cy", full_line().after_resizing("cy", 4)), ("ed", full_line().after_joining("ed", 1)))
  expect broken_by_line(owner, line) is none
  expect broken_by_line(each("ann", "olga"), line)
    == "only the person who signs up sets a party's size"
}

test "only an organizer removes someone else's party" {
  line = full_line().after_leaving("bo")
  expect broken_by_line(each("bo", "olga"), line) is none
  expect broken_by_line("di", line) == "only an organizer removes someone else's party"
}

test "an organizer's edit can't drop a party" {
  (workshop, without_di) = (sample_workshop(), full_line().after_leaving("di"))
  saved = each(
    Workshop { ..workshop, line: without_di.with_terms(Terms { seats: 7, pass_limit: 1 }) },
    Workshop { ..workshop, line: without_di, listing: sample_listing("Zines") },
    Workshop { ..workshop, line: without_di, is_canceled: true },
  )
  rule = "editing or canceling a workshop keeps every party"
  expect broken_rule("olga", db => db.workshops.put("1", saved)) == rule
  expect broken_rule("olga", db => db.workshops.remove("1")) == rule
}

test "not even an organizer can give a party's seats to another" {
  swapped = forged(parties => {
    parties[0].is_seated = false
    parties[1].is_seated = false
    parties[2].is_seated = true
  })

  expect broken_by_line("olga", swapped)
    == "a party that doesn't grow keeps its place and its seats"
}

test "a party can't grow where it stands" {
  grown = forged(parties => { parties[2].size = 6 })
  expect broken_by_line("cy", grown) == "a party that's new or larger goes to the back"
}

test "a party's ticket can't be freed for another when it leaves" {
  without_di = full_line().after_leaving("di")
  expect broken_by_line(each("di", "olga"), Line { ..without_di, last_ticket: 3 })
    == "a ticket is never given out twice"
}

test "the limit isn't raised while anyone waits" {
  raised = Line { ..full_line(), terms: Terms { seats: 6, pass_limit: 2 } }
  expect broken_by_line("olga", raised) == "the limit isn't raised while anyone waits"
}

test "no party signs up or grows beyond the largest party" {
  (open, capped) = (full_line(), Terms { ..full_line().terms, largest_party: 3 })
  rule: Text? = "no party signs up or grows beyond the largest party"
  (user_id, line, expected) = each<(Text, Line, Text?)>(
    ("ed", open.after_joining("ed", 3), none),
    ("ed", open.after_joining("ed", 4), rule),
    ("olga", open.after_joining("olga", 4), rule),
    ("di", open.after_resizing("di", 4), rule),
    ("cy", open.after_resizing("cy", 6), rule),
    ("cy", open.after_resizing("cy", 4), none),
  )
  expect broken_between(user_id, Line { ..open, terms: capped }, Line { ..line, terms: capped })
    == expected
}

test "changing the largest party moves nobody" {
  terms = Terms { ..full_line().terms, largest_party: 3 }
  expect broken_by_line("olga", Line { ..full_line(), terms }) is none
  expect broken_by_line("olga", Line { ..forged(parties => { parties[2].passes = 1 }), terms })
    == "changing the largest party moves nobody"
}

test "a pass can't be left out or made up" {
  uncounted = forged(parties => {
    parties[3].is_seated = true
    _ = parties.remove(1)
  })

  expect broken_by_line("bo", uncounted) == "every pass is counted"
  expect broken_by_line("cy", forged(parties => { parties[2].passes = 1 }))
    == "every pass is counted"
}

test "a party's passes aren't forgotten when it grows or is seated" {
  passed = full_line().after_leaving("bo")
  (user_id, honest) = each(
    ("cy", passed.after_resizing("cy", 6)),
    ("olga", passed.with_terms(Terms { seats: 11, pass_limit: 1 })),
  )
  forgetful = Line { ..honest, parties: honest.parties.map(it => Party { ..it, passes: 0 }) }
  expect broken_between(user_id, passed, honest) is none
  expect broken_between(user_id, passed, forgetful) == "every pass is counted"
}

// Ann gives up four seats. Di is then seated past Cy, whose pass is duly counted.
fn broken_by_passing(cy_size: Seats, di_size: Seats) -> Text? {
  was = Line { terms: Terms { seats: 6, pass_limit: 1 } }
    .after_joining("ann", 4)
    .after_joining("bo", 2)
    .after_joining("cy", cy_size)
    .after_joining("di", di_size)
  [_, bo, cy, di] = was.parties else panic("there should be four parties")
  parties: List<Party> = [bo, Party { ..cy, passes: 1 }, Party { ..di, is_seated: true }]
  broken_between("ann", was, Line { ..was, parties })
}

test "a party is only passed by a smaller one, when it doesn't fit" {
  rule = "a party is only passed by a smaller one, when it doesn't fit"
  expect broken_by_passing(5, 2) is none and broken_by_passing(5, 4) is none
  expect broken_by_passing(4, 2) == rule
  expect broken_by_passing(3, 3) == rule
  expect broken_by_passing(2, 4) == rule
}

test "only an organizer works the door, once it's open" {
  (opens, line) = (sample_workshop().starts - 1h, full_line().after_checking_in("ann"))
  rule = "only an organizer works the door, once it's open"
  expect broken_by_line("olga", line, now: opens) is none
  expect broken_by_line("olga", line, now: opens - 1ms) == rule
  expect broken_by_line("ann", line, now: opens) == rule
}

// The same as `broken_between`, at the moment that the workshop starts.
fn broken_at_door(user_id: Str, was: Line, line: Line) -> Text? {
  workshop = Workshop { ..sample_workshop(), line }
  broken_rule(user_id, workshop.starts, was: was, db => db.workshops.put("1", workshop))
}

test "a check-in survives a change of size, and comes with no other change" {
  was = full_line().after_checking_in("ann")
  expect broken_at_door("ann", was, was.after_resizing("ann", 3)) is none
  expect broken_at_door("ann", was, full_line().after_resizing("ann", 3)) is not none
  expect broken_at_door("olga", full_line(), was.after_leaving("di"))
    == "the door only changes a line by its own steps"
}

test "last call is an organizer's, and waits for the start" {
  (starts, line) = (sample_workshop().starts, full_line().after_last_call())
  expect broken_by_line("olga", line, now: starts) is none
  expect broken_by_line("olga", line, now: starts - 1ms) == "last call waits for the start"
  expect broken_by_line("ann", line, now: starts)
    == "only an organizer works the door, once it's open"
}

test "last call takes nothing from a party that's checked in" {
  was = with_check_ins(full_line(), [each("ann", "cy")])
  expect broken_at_door("olga", was, was.after_last_call()) is none
  expect broken_at_door("olga", was, full_line().after_last_call())
    == "last call takes nothing from a party that's checked in"
}

test "nobody is absent but by last call, which spares nobody else and is final" {
  came = with_check_ins(full_line(), ["ann"])
  called = came.after_last_call()
  (was, line) = each(
    (came, Line { ..called, has_had_last_call: false }),
    (came, Line { ..came, has_had_last_call: true }),
    (called, Line { ..called, has_had_last_call: false }),
    (called, called.without_check_ins()),
  )
  expect broken_at_door("olga", was, line) == "the door only changes a line by its own steps"
}

test "a latecomer can't have its old place back, or lose its passes" {
  called = with_check_ins(full_line().after_leaving("bo"), ["ann", "di"]).after_last_call()
  late = called.after_checking_in("cy")
  expect broken_at_door("olga", called, late) is none
  expect broken_at_door("cy", called, late) == "only an organizer works the door, once it's open"

  var in_place = called.parties, forgetful = late.parties
  in_place[1].attendance = :checked_in
  forgetful[2].passes = 0
  expect broken_at_door("olga", called, Line { ..called, parties: in_place })
    == "the door only changes a line by its own steps"
  expect broken_at_door("olga", called, Line { ..late, parties: forgetful })
    == "every pass is counted"
}

test "only an organizer adds a walk-in, at the door and checked in" {
  line = full_line().after_walking_in("w", "Flo", 2)
  rule = "only an organizer works the door, once it's open"
  expect broken_at_door("olga", full_line(), line) is none
  expect broken_at_door("ann", full_line(), each(line, line.without_check_ins())) == rule
  expect broken_between("olga", full_line(), line) == rule
  expect broken_at_door("olga", full_line(), line.without_check_ins())
    == "the door only changes a line by its own steps"
}

test "only an organizer adds chairs, and not once the workshop has ended" {
  was = with_check_ins(full_line(), ["cy"])
  line = was.after_adding_chairs("cy")
  expect broken_at_door("olga", was, line) is none
  expect broken_at_door("cy", was, line) == "only an organizer posts, edits or cancels"

  workshop = Workshop { ..sample_workshop(), line }
  expect broken_rule("olga", workshop.starts + 2h, was: was, db => db.workshops.put("1", workshop))
    == "a workshop that has ended or been canceled never changes"
}

test "from the start, seats are only added for one checked-in party, and just what it needs" {
  (was, terms) = (with_check_ins(full_line(), ["cy"]), full_line().terms)
  (earlier, line) = each(
    (was, was.with_terms(Terms { ..terms, seats: 7 })),   // Nobody is seated.
    (was, was.with_terms(Terms { ..terms, seats: 8 })),   // Di isn't checked in.
    (was, was.with_terms(Terms { ..terms, seats: 12 })),  // A chair is left over.
    (was, was.with_terms(Terms { ..terms, seats: 13 })),  // Both are seated.
    (was, was.with_terms(Terms { ..terms, seats: 11, largest_party: 5 })),
    (was, was.after_adding_chairs("cy").after_leaving("di")),
    (
      was.after_resizing("bo", 1),
      was.after_resizing("bo", 1).with_terms(Terms { ..terms, seats: 5 }),
    ),
  )
  expect broken_at_door("olga", earlier, line) == start_rule
}

test "no other edit comes in with chairs" {
  was = with_check_ins(full_line(), ["cy"])
  chairs = Workshop { ..sample_workshop(), line: was.after_adding_chairs("cy") }
  saved = each(
    Workshop { ..chairs, listing: sample_listing("Zines") },
    Workshop { ..chairs, is_canceled: true },
  )
  expect broken_rule("olga", saved.starts, was: was, db => db.workshops.put("1", saved))
    == start_rule
}

test "nobody resizes a walk-in, or makes one of a patron's party" {
  was = full_line().after_walking_in("w", "Flo", 2)
  expect was.after_resizing("w", 1) fails _
  var parties = was.parties
  if each(false, true) { parties[4].size = 1 } else { parties[3].walk_in_name = "Di" }
  expect broken_at_door(each("olga", "w"), was, Line { ..was, parties })
    == "nobody resizes or renames a walk-in"
}

test "a new date, start or zone clears every check-in" {
  (workshop, was) = (sample_workshop(), full_line().after_checking_in("ann"))
  moved = each(
    Workshop { ..workshop, time_zone: "Europe/London" },
    Workshop { ..workshop, listing: Listing { ..workshop.listing, start_time: o_clock(9) } },
    Workshop {
      ..workshop,
      listing: Listing { ..workshop.listing, date: time.date(Moment.epoch()) },
    },
  )
  expect broken_rule("olga", was: was, db => db.workshops.put("1", moved)) is none
  expect broken_rule("olga", was: was, db => db.workshops.put("1", Workshop { ..moved, line: was }))
    == "a new date, start or zone clears every check-in"
}

test "nobody writes someone else's note" {
  note = Private<Note>("ann", "Two toddlers")
  expect broken_rule("ann", db => db.notes.put(("1", "ann"), note)) is none
  expect broken_rule(each("bo", "olga"), db => db.notes.put(("1", "ann"), note)) is not none
}

test "a note can't be saved for someone else to read" {
  note = Private<Note>("bo", "Two toddlers")
  expect broken_rule(each("ann", "bo"), db => db.notes.put(("1", "ann"), note))
    == "nobody writes someone else's note"
}

test "only its writer deletes the note of a party that stays" {
  expect broken_rule("cy", db => db.notes.remove(("1", "cy"))) is none
  expect broken_rule("bo", db => db.notes.remove(("1", "cy")))
    == "nobody writes someone else's note"
  expect broken_rule("olga", db => db.notes.remove(("1", "cy")))
    == "a party that stays keeps its note"
}

test "no change to a workshop takes the note of a party that stays, not even the caller's own" {
  workshop = sample_workshop()
  (user_id, saved) = each(
    ("olga", Workshop { ..workshop, line: full_line().after_leaving("bo") }),
    ("olga", Workshop { ..workshop, listing: sample_listing("Zines") }),
    ("olga", Workshop { ..workshop, is_canceled: true }),
    ("cy", Workshop { ..workshop, line: full_line().after_resizing("cy", 6) }),
  )
  is_blanked = user_id == "cy" and each(false, true)
  broken = broken_rule(user_id, db => {
    db.workshops.put("1", saved)
    db.notes.remove(("1", "cy"))
    if is_blanked { db.notes.put(("1", "cy"), Private<Note>("cy", "")) }
  })

  expect broken == "a party that stays keeps its note"
}

test "a change that has no caller can delete a note once its thirty days are up, and no sooner" {
  due = sample_workshop().starts + 2h + 720h
  expect broken_rule("", due, db => db.notes.remove(("1", "cy"))) is none
  expect broken_rule(each("", "olga"), due - 1ms, db => db.notes.remove(("1", "cy"))) is not none
  expect broken_rule("", due, db => db.notes.put(("1", "cy"), Private<Note>("cy", "Hi")))
    is not none
  expect broken_rule("", due, db => db.workshops.remove("1")) is not none
}

test "a party's note goes when it does" {
  expect broken_by_line(each("cy", "olga"), full_line().after_leaving("cy"))
    == "a party's note goes when it does"
}

test "a note can be deleted once its workshop has started, but not written" {
  expect broken_rule("cy", sample_workshop().starts, db => db.notes.remove(("1", "cy"))) is none
  note = Private<Note>("ann", "Two toddlers")
  expect broken_rule("ann", sample_workshop().starts, db => db.notes.put(("1", "ann"), note))
    == "no note is written once a workshop has started or been canceled"
}

test "history is never rewritten" {
  entry = Entry { at: Moment.epoch(), event: :left(1, 4) }
  expect broken_rule("olga", db => db.history.put(("1", "b"), entry)) is none
  expect broken_rule("olga", db => db.history.put(("1", "a"), entry)) is not none
  expect broken_rule("olga", db => db.history.remove(("1", "a"))) is not none
}

test "a line can't change with nothing added to its history" {
  broken = broken_rule("di", db => {
    db.workshops.put("1", Workshop { ..sample_workshop(), line: full_line().after_leaving("di") })
    db.history.remove(("1", "new"))
    db.history.put(("2", "new"), Entry { at: Moment.epoch(), event: :left(4, 2) })
  })

  expect broken == "each change to a line adds to its history"
}

test "a patron's tally only starts again on a new day" {
  (today, tomorrow) = (time.date(Moment.epoch()), time.date(Moment.epoch() + 24h))
  rule = "a patron's tally only starts again on a new day"
  expect broken_rule("cy", db => db.tallies.remove("cy")) == rule
  expect broken_rule("cy", db => db.tallies.put("cy", Tally { day: tomorrow, changes: 1 })) == rule
  expect broken_rule("olga", db => db.tallies.put("cy", Tally { day: today, changes: 1 })) == rule
}

test "each sign-up and change of size is tallied, and leaving needn't be" {
  rule: Text? = "each sign-up and change of size is tallied"
  (user_id, line, expected) = each<(Text, Line, Text?)>(
    ("ed", full_line().after_joining("ed", 1), rule),
    ("di", full_line().after_resizing("di", 1), rule),
    ("di", full_line().after_resizing("di", 3), rule),
    ("di", full_line().after_leaving("di"), none),
  )
  broken = broken_rule(user_id, db => {
    db.workshops.put("1", Workshop { ..sample_workshop(), line })
    db.tallies.put(user_id, Tally { day: time.date(Moment.epoch()), changes: 1 })
  })

  expect broken == expected
}

test "the largest workshop is filled from a line of a thousand parties in one change" {
  parties = List.filled_by(1_000, i => Party {
    ticket: i + 1,
    patron_id: "patron-{i}",
    size: 1,
    is_seated: i == 0,
  })

  long_line = Line { terms: Terms { seats: 1, pass_limit: 2 }, parties, last_ticket: 1_000 }
  filled = long_line.with_terms(Terms { seats: 500, pass_limit: 2 })
  expect filled.parties.all(party => party.is_seated == (party.ticket <= 500))

  var before = State {}
  before.workshops.put("1", Workshop { ..sample_workshop(), line: long_line })
  var after = copy before, tx = saved_state.fake_tx("olga", Moment.epoch(), Role.organizer.rank())
  after.workshops.put("1", Workshop { ..sample_workshop(), line: filled })
  after.history.insert(("1", "a"), Entry { at: Moment.epoch(), event: :seats_set(500) })
  saved_state.run_rules(before, after, edit tx)
  expect tx.broken_rule is none
}
