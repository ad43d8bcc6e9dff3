// What the server saves, and the rules that it follows. Rows are held in memory, and each change is
// synced to a log on disk before the reply is sent.
import time
import server/members
import server/private_rows { Private }
import server/saved_state
import server/store
import ./allowance { Tally }
import ./roles { Role }
import ./workshop { Workshop }
import ../share/fairness
import ../share/line { Line }
import ./events { Entry }

// A form shows the message that follows each `where`.
pub type UserName = Text
  where not it.is_blank() and it.char_count() <= 100, "Enter a name of up to 100 characters."

// What a patron tells the organizers, such as their children's ages or someone's disability.
pub type Note = Text where it.char_count() <= 300, "Keep the note to 300 characters."

pub data WorkshopIndexes { starts: store.Index<Moment>, patrons: store.Index<Text> }

pub WorkshopIndexes is store.Indexes<Text, Workshop> {
  fn add_keys(edit self, _id: Text, workshop: Workshop) {
    @starts.add(workshop.starts)
    for party in workshop.line.parties { @patrons.add(party.patron_id) }
  }
}

pub type State {
  pub names: store.Table<Text, UserName> = store.Table(),  // by user id
  pub workshops: store.Table<Text, Workshop, store.InMemory, WorkshopIndexes> = store.Table(),

  // By the ids of the workshop and the patron.
  pub notes: store.Table<(Text, Text), Private<Note>> = store.Table(),

  // By the ids of the workshop and the entry, which puts them in the order that they happened.
  pub history: store.Table<(Text, Text), Entry> = store.Table(),
  pub tallies: store.Table<Text, Tally> = store.Table(),  // by user id
}

pub State is store.Tables

pub const database = saved_state.Database<State>.new()

// Users sign in with an email address that they've shown is theirs. Their session is in a cookie.
pub const store_options: saved_state.Options = saved_state.Options {
  members: members.Options {
    token_transport: :cookie,
    names: :confirmed_emails,
    // So that an admin who leaves can be removed by another. Any admin can then demote or disable
    // the rest, so say that in your README.
    top_role: Role.admin.rank(),
  },
}

pub State is saved_state.Stored {
  keeps_members = true
  keeps_jobs = true
  staff_role = Role.organizer.rank()  // The lowest rank for an export that takes `Staff`.

  // This runs after every change, whichever mutation, job or sign-up made it. If a rule is broken,
  // nothing is saved. state.tests breaks each one on purpose.
  fn rules(before: State, after: State, edit tx: saved_state.Tx) {
    // A new table won't compile until it's listed here. Give it a rule, or write `name: _`.
    State { names, workshops, notes, history, tallies } = after

    is_organizer = tx.role >= Role.organizer.rank()

    only_own_name = names.all_changes(before.names, (member_id, _, _) => member_id == tx.user_id)
    tx.guard_rule("only an organizer can set someone else's name", only_own_name or is_organizer)

    // Nobody asks for old notes to go, so this lets that off the two rules about whose they are.
    only_old_notes_go = notes.all_changes(before.notes, ((id, _), _, note) => {
      note is none and before.workshops.read(id, was => tx.now >= was.ends() + 720h) == true
    })

    // A note's owner is who may read it, so that has to be the patron in its key.
    only_own_notes = notes.all_changes(before.notes, ((_, patron_id), _, note) => match note {
      some(written) => patron_id == tx.user_id and written.owner == patron_id
      none => patron_id == tx.user_id or is_organizer
    })

    kept_notes =
      tx.keeps_rule("nobody writes someone else's note", only_own_notes or only_old_notes_go)
    proved require kept_notes

    notes_go_too = workshops.all_changes(before.workshops, (id, was, now) => match (was, now) {
      (some(earlier), some(later)) => has_no_notes_left(after, id, earlier.line, later.line)
      else => true
    })

    kept_no_notes = tx.keeps_rule("a party's note goes when it does", notes_go_too)
    proved require kept_no_notes

    // A patron's own note counts too, or resizing their party could drop it on the way.
    is_about_notes = workshops.all_changes(before.workshops, (_, _, _) => false)
    notes_stay = notes.all_changes(before.notes, ((id, patron_id), _, _) => {
      (patron_id == tx.user_id and is_about_notes)
        or not (has_party(before, id, patron_id) and has_party(after, id, patron_id))
    })

    kept_own_note =
      tx.keeps_rule("a party that stays keeps its note", notes_stay or only_old_notes_go)
    proved require kept_own_note

    history_stays = history.all_old_rows(before.history, _ => false)
    kept_history = tx.keeps_rule("history is never rewritten", history_stays)
    proved require kept_history

    // This catches a mutation that saves a line without `changes.save`.
    is_recorded = workshops.all_changes(before.workshops, (id, was, now) => match (was, now) {
      (some(earlier), some(later))
        if not fairness.only_check_ins_differ(earlier.line, later.line) =>
          history.count_under(id) > before.history.count_under(id)
      else => true
    })

    tx.guard_rule("each change to a line adds to its history", is_recorded)

    only_parties_change = workshops.all_changes(before.workshops, (_, was, now) => {
      was is some(earlier) and now is some(later) and has_same_setup(earlier, later)
    })

    kept_setup = tx.keeps_rule(
      "only an organizer posts, edits or cancels",
      is_organizer or only_parties_change,
    )
    proved require kept_setup

    were_not_over = workshops.all_old_rows(before.workshops, was => not is_over(was, tx.now))
    kept_closed =
      tx.keeps_rule("a workshop that has ended or been canceled never changes", were_not_over)
    proved require kept_closed

    notes_were_open = notes.all_changes(before.notes, ((id, _), _, note) => {
      note is none or (before.workshops.get(id) is some(was) and is_open(was, tx.now))
    })

    kept_notes_closed = tx.keeps_rule(
      "no note is written once a workshop has started or been canceled",
      notes_were_open,
    )
    proved require kept_notes_closed

    starts_close = workshops.all_changes(before.workshops, (_, was, now) => match (was, now) {
      (some(earlier), some(later)) => is_open(earlier, tx.now)
        or (has_same_setup(earlier, later)
          and fairness.nobody_signs_up_or_grows(earlier.line, later.line))
        or only_adds_chairs(earlier, later)
      (some(removed), none) => is_open(removed, tx.now)
      (none, _) => true
    })

    kept_start =
      tx.keeps_rule("from the start, nobody signs up, grows, edits or cancels", starts_close)
    proved require kept_start

    sizes_are_own =
      all_lines(before, after, (was, now) => fairness.only_sets_own_size(was, now, tx.user_id))
    kept_sizes = tx.keeps_rule("only the person who signs up sets a party's size", sizes_are_own)
    proved require kept_sizes

    walk_ins_stay = all_lines(before, after, fairness.keeps_walk_ins)
    kept_walk_ins = tx.keeps_rule("nobody resizes or renames a walk-in", walk_ins_stay)
    proved require kept_walk_ins

    others_stay =
      all_lines(before, after, (was, now) => fairness.only_removes_own(was, now, tx.user_id))
    kept_parties =
      tx.keeps_rule("only an organizer removes someone else's party", is_organizer or others_stay)
    proved require kept_parties

    // The rule above lets an organizer off, so this one covers their edits.
    edits_keep_parties = workshops.all_changes(before.workshops, (_, was, now) => match (was, now) {
      (some(earlier), some(later)) =>
        has_same_setup(earlier, later) or fairness.keeps_everyone(earlier.line, later.line)
      (some(removed), none) => removed.line.parties.is_empty()
      (none, _) => true
    })

    kept_everyone =
      tx.keeps_rule("editing or canceling a workshop keeps every party", edits_keep_parties)
    proved require kept_everyone

    places_stay = all_lines(before, after, fairness.keeps_places)
    kept_places =
      tx.keeps_rule("a party that doesn't grow keeps its place and its seats", places_stay)
    proved require kept_places

    join_at_back = all_lines(before, after, fairness.sends_growth_to_back)
    kept_order = tx.keeps_rule("a party that's new or larger goes to the back", join_at_back)
    proved require kept_order

    tickets_go_up = all_lines(before, after, fairness.never_rewinds_tickets)
    kept_tickets = tx.keeps_rule("a ticket is never given out twice", tickets_go_up)
    proved require kept_tickets

    limit_stays = all_lines(before, after, fairness.keeps_promised_limit)
    kept_limit = tx.keeps_rule("the limit isn't raised while anyone waits", limit_stays)
    proved require kept_limit

    sizes_are_allowed = all_lines(before, after, fairness.keeps_to_largest_party)
    kept_largest =
      tx.keeps_rule("no party signs up or grows beyond the largest party", sizes_are_allowed)
    proved require kept_largest

    nobody_moves = all_lines(before, after, fairness.largest_party_moves_nobody)
    kept_still = tx.keeps_rule("changing the largest party moves nobody", nobody_moves)
    proved require kept_still

    passes_add_up = all_lines(before, after, fairness.counts_every_pass)
    kept_count = tx.keeps_rule("every pass is counted", passes_add_up)
    proved require kept_count

    passed_dont_fit = all_lines(before, after, fairness.only_passes_too_large)
    kept_turns =
      tx.keeps_rule("a party is only passed by a smaller one, when it doesn't fit", passed_dont_fit)
    proved require kept_turns

    check_ins_go = workshops.all_changes(before.workshops, (_, was, now) => match (was, now) {
      (some(earlier), some(later)) if is_rescheduled(earlier, later) =>
        fairness.clears_check_ins(earlier.line, later.line)
      else => true
    })

    kept_no_check_ins =
      tx.keeps_rule("a new date, start or zone clears every check-in", check_ins_go)
    proved require kept_no_check_ins

    door_is_staffed =
      all_door_work(before, after, (was, _) => { is_organizer and tx.now >= was.starts - 1h })

    kept_door = tx.keeps_rule("only an organizer works the door, once it's open", door_is_staffed)
    proved require kept_door

    call_is_due = all_door_work(before, after, (was, now) => {
      now.line.has_had_last_call == was.line.has_had_last_call or tx.now >= was.starts
    })

    kept_call = tx.keeps_rule("last call waits for the start", call_is_due)
    proved require kept_call

    present_stay = all_lines(before, after, fairness.last_call_spares_checked_in)
    kept_present =
      tx.keeps_rule("last call takes nothing from a party that's checked in", present_stay)
    proved require kept_present

    steps_are_fair = all_door_work(before, after, (was, now) => {
      has_same_setup(was, now) and fairness.is_door_step(was.line, now.line)
    })

    kept_steps = tx.keeps_rule("the door only changes a line by its own steps", steps_are_fair)
    proved require kept_steps

    // A Tally can't go past the day's limit, so these two bound the history that a patron adds.
    tallies_go_up = tallies.all_changes(before.tallies, (patron_id, was, now) => {
      patron_id == tx.user_id and is_one_more(was, now, time.date(tx.now))
    })

    kept_tallies = tx.keeps_rule("a patron's tally only starts again on a new day", tallies_go_up)
    proved require kept_tallies

    is_tallied = tallies.get(tx.user_id) != before.tallies.get(tx.user_id)
      or all_lines(before, after, fairness.sets_no_size)
    kept_allowance = tx.keeps_rule("each sign-up and change of size is tallied", is_tallied)
    proved require kept_allowance
  }
}

// For claims. Whether a workshop is in both states, with all the same parties.
pub spec fn has_same_parties(before: State, after: State, id: Str) -> Bool {
  before.workshops.row(id) is some(was)
    and after.workshops.row(id) is some(now)
    and fairness.keeps_everyone(was.line, now.line)
}

fn is_open(workshop: Workshop, now: Moment) -> Bool {
  not workshop.is_canceled and now < workshop.starts
}

fn is_over(workshop: Workshop, now: Moment) -> Bool {
  workshop.is_canceled or (now >= workshop.starts and now >= workshop.ends())
}

fn is_one_more(was: Tally?, now: Tally?, today: time.Date) -> Bool {
  so_far = if was is some(earlier) and earlier.day == today { earlier.changes } else { 0 }
  now is some(later) and later.day == today and later.changes == so_far + 1
}

fn has_party(db: State, id: Str, patron_id: Str) -> Bool {
  db.workshops.get(id) is some(saved) and saved.line.parties.any(it => it.patron_id == patron_id)
}

// Whether each party that has gone from this workshop's line has left no note behind.
fn has_no_notes_left(after: State, id: Str, was: Line, now: Line) -> Bool {
  staying = Set.of(now.parties.map(it => it.patron_id))
  was.parties.all(it => staying.has(it.patron_id) or not after.notes.has((id, it.patron_id)))
}

// Whether everything that an organizer decides is the same in both.
fn has_same_setup(was: Workshop, now: Workshop) -> Bool {
  now == Workshop { ..was, line: now.line } and now.line.terms == was.line.terms
}

// This is the only way that the seats change from the start.
fn only_adds_chairs(was: Workshop, now: Workshop) -> Bool {
  now == Workshop { ..was, line: now.line } and fairness.is_adding_chairs(was.line, now.line)
}

fn is_rescheduled(was: Workshop, now: Workshop) -> Bool {
  was.listing.date != now.listing.date
    or was.listing.start_time != now.listing.start_time
    or was.time_zone != now.time_zone
}

// Tests each change to who has come, unless it's the clearing that goes with a new start.
fn all_door_work(before: State, after: State, rule: fn(Workshop, Workshop) -> Bool) -> Bool {
  after.workshops.all_changes(before.workshops, (_, was, now) => match (was, now) {
    (some(earlier), some(later)) => is_rescheduled(earlier, later)
      or fairness.leaves_door_alone(earlier.line, later.line)
      or rule(earlier, later)
    (none, some(added)) => fairness.leaves_door_alone(Line { terms: added.line.terms }, added.line)
    (_, none) => true
  })
}

// Tests each changed workshop's line. A workshop that isn't there counts as having an empty line,
// so adding or removing one is no way around a rule.
fn all_lines(before: State, after: State, rule: fn(Line, Line) -> Bool) -> Bool {
  after.workshops.all_changes(before.workshops, (_, was, now) => match (was, now) {
    (some(earlier), some(later)) => rule(earlier.line, later.line)
    (none, some(added)) => rule(Line { terms: added.line.terms }, added.line)
    (some(removed), none) => rule(removed.line, Line { terms: removed.line.terms })
    (none, none) => true
  })
}
