// What the server saves, and the rules that it follows. Rows are held in memory, and each change is
// synced to a log on disk before the reply is sent.
import time
import server/members
import server/private_rows { Private }
import server/saved_state
import server/store
import ./allowance { Tally }
import ./roles { Role }
import ./workshop { Workshop }
import ../share/fairness
import ../share/line { Line }
import ./events { Entry }

// A form shows the message that follows each `where`.
pub type UserName = Text
  where not it.is_blank() and it.char_count() <= 100, "Enter a name of up to 100 characters."

// What a patron tells the organizers, such as their children's ages or someone's disability.
pub type Note = Text where it.char_count() <= 300, "Keep the note to 300 characters."

pub data WorkshopIndexes { starts: store.Index<Moment>, patrons: store.Index<Text> }

pub WorkshopIndexes is store.Indexes<Text, Workshop> {
  fn add_keys(edit self, _id: Text, workshop: Workshop) {
    @starts.add(workshop.starts)
    for party in workshop.line.parties { @patrons.add(party.patron_id) }
  }
}

pub type State {
  pub names: store.Table<Text, UserName> = store.Table(),  // by user id
  pub workshops: store.Table<Text, Workshop, store.InMemory, WorkshopIndexes> = store.Table(),

  // By the ids of the workshop and the patron.
  pub notes: store.Table<(Text, Text), Private<Note>> = store.Table(),

  // By the ids of the workshop and the entry, which puts them in the order that they happened.
  pub history: store.Table<(Text, Text), Entry> = store.Table(),
  pub tallies: store.Table<Text, Tally> = store.Table(),  // by user id
}

pub State is store.Tables

pub const database = saved_state.Database<State>.new()

// Users sign in with an email address that they've shown is theirs. Their session is in a cookie.
pub const store_options: saved_state.Options = saved_state.Options {
  members: members.Options {
    token_transport: :cookie,
    names: :confirmed_emails,
    // So that an admin who leaves can be removed by another. Any admin can then demote or disable
    // the rest.
    top_role: Role.admin.rank(),
  },
}

pub State is saved_state.Stored {
  keeps_members = true
  keeps_jobs = true
  staff_role = Role.organizer.rank()  // The lowest rank for an export that takes `Staff`.

  // This runs after every change, whichever mutation, job or sign-up made it. If a rule is broken,
  // nothing is saved, and the log names the first. state.tests breaks each one on purpose.
  fn rules(before: State, after: State, edit tx: saved_state.Tx) {
    // A new table won't compile until it's listed here, so give it a rule below.
    State { names: _, workshops: _, notes: _, history, tallies: _ } = after

    deadline_rules(before, after, edit tx)
    permission_rules(before, after, edit tx)
    line_rules(before, after, edit tx)
    door_rules(before, after, edit tx)
    note_rules(before, after, edit tx)
    allowance_rules(before, after, edit tx)

    // The history's rules stay here, since the prover only passes the others on to the mutations if
    // this function has a `proved require` of its own.
    history_is_fixed =
      tx.keeps_rule("history is never rewritten", history.all_old_rows(before.history, _ => false))
    proved require history_is_fixed

    // This catches a mutation that saves a line without `changes.save`.
    is_recorded = all_workshops(before, after, edited: (id, earlier, later) => {
      fairness.only_check_ins_differ(earlier.line, later.line)
        or history.count_under(id) > before.history.count_under(id)
    })

    tx.guard_rule("each change to a line adds to its history", is_recorded)
  }
}

// Each rule is checked as a change is saved. One with a `proved require` is also proved for
// every change that the server can make. The rules and their helpers judge the mutations, so keep
// them apart from that code, however alike they look.

// What a workshop's start and its end put a stop to.
fn deadline_rules(before: State, after: State, edit tx: saved_state.Tx) {
  end_is_final = tx.keeps_rule(
    "a workshop that has ended or been canceled never changes",
    after.workshops.all_old_rows(before.workshops, earlier => not is_over(earlier, tx.now)),
  )
  proved require end_is_final

  start_is_respected = tx.keeps_rule(
    "from the start, nobody signs up, grows, cancels or edits, except to add chairs",
    all_workshops(
      before,
      after,
      edited: (_, earlier, later) => is_open(earlier, tx.now) or may_follow_start(earlier, later),
      removed: earlier => is_open(earlier, tx.now),
    ),
  )
  proved require start_is_respected
}

// This and `is_over` restate `Workshop.stage`, which the mutations go by. If the rules called it
// too, one slip there would let a late change past both.
fn is_open(workshop: Workshop, now: Moment) -> Bool {
  not workshop.is_canceled and now < workshop.starts
}

fn is_over(workshop: Workshop, now: Moment) -> Bool {
  workshop.is_canceled or (now >= workshop.starts and now >= workshop.ends())
}

// Either the line moves with nobody new or larger in it, or chairs are added.
fn may_follow_start(earlier: Workshop, later: Workshop) -> Bool {
  if later != Workshop { ..earlier, line: later.line } { return false }
  if later.line.terms == earlier.line.terms {
    fairness.nobody_signs_up_or_grows(earlier.line, later.line)
  } else {
    fairness.is_adding_chairs(earlier.line, later.line)
  }
}

// Who may change what. The door and the notes have their own rules about that.
fn permission_rules(before: State, after: State, edit tx: saved_state.Tx) {
  only_own_name =
    after.names.all_changes(before.names, (member_id, _, _) => member_id == tx.user_id)
  tx.guard_rule("only an organizer can set someone else's name", only_own_name or is_organizer(tx))

  only_parties_change = all_workshops(
    before,
    after,
    added: _ => false,
    edited: (_, earlier, later) => has_same_setup(earlier, later),
    removed: _ => false,
  )
  only_organizers_post = tx.keeps_rule(
    "only an organizer posts, edits or cancels",
    is_organizer(tx) or only_parties_change,
  )
  proved require only_organizers_post

  sizes_are_own = tx.keeps_rule(
    "only the person who signs up sets a party's size",
    all_lines(
      before,
      after,
      (earlier, later) => fairness.only_sets_own_size(earlier, later, tx.user_id),
    ),
  )
  proved require sizes_are_own

  walk_ins_are_fixed = tx.keeps_rule(
    "nobody resizes or renames a walk-in",
    all_lines(before, after, fairness.keeps_walk_ins),
  )
  proved require walk_ins_are_fixed

  others_stay = all_lines(
    before,
    after,
    (earlier, later) => fairness.only_removes_own(earlier, later, tx.user_id),
  )
  only_organizers_remove =
    tx.keeps_rule("only an organizer removes someone else's party", is_organizer(tx) or others_stay)
  proved require only_organizers_remove

  // The rule above lets an organizer off, so this one covers their edits.
  edits_keep_parties = tx.keeps_rule(
    "editing or canceling a workshop keeps every party",
    all_workshops(
      before,
      after,
      edited: (_, earlier, later) => has_same_setup(earlier, later)
        or fairness.keeps_everyone(earlier.line, later.line),
      removed: earlier => earlier.line.parties.is_empty(),
    ),
  )
  proved require edits_keep_parties
}

// What's fair to those in a line, whoever makes the change.
fn line_rules(before: State, after: State, edit tx: saved_state.Tx) {
  places_are_kept = tx.keeps_rule(
    "a party that doesn't grow keeps its place and its seats",
    all_lines(before, after, fairness.keeps_places),
  )
  proved require places_are_kept

  growth_goes_to_back = tx.keeps_rule(
    "a party that's new or larger goes to the back",
    all_lines(before, after, fairness.sends_growth_to_back),
  )
  proved require growth_goes_to_back

  tickets_are_unique = tx.keeps_rule(
    "a ticket is never given out twice",
    all_lines(before, after, fairness.never_rewinds_tickets),
  )
  proved require tickets_are_unique

  limit_is_not_raised = tx.keeps_rule(
    "the limit isn't raised while anyone waits",
    all_lines(before, after, fairness.keeps_promised_limit),
  )
  proved require limit_is_not_raised

  sizes_are_within_largest = tx.keeps_rule(
    "no party signs up or grows beyond the largest party",
    all_lines(before, after, fairness.keeps_to_largest_party),
  )
  proved require sizes_are_within_largest

  new_largest_moves_nobody = tx.keeps_rule(
    "changing the largest party moves nobody",
    all_lines(before, after, fairness.largest_party_moves_nobody),
  )
  proved require new_largest_moves_nobody

  passes_are_counted =
    tx.keeps_rule("every pass is counted", all_lines(before, after, fairness.counts_every_pass))
  proved require passes_are_counted

  only_too_large_are_passed = tx.keeps_rule(
    "a party is only passed by a smaller one, when it doesn't fit",
    all_lines(before, after, fairness.only_passes_too_large),
  )
  proved require only_too_large_are_passed
}

// Who has come, and who is absent.
fn door_rules(before: State, after: State, edit tx: saved_state.Tx) {
  new_start_clears_check_ins = tx.keeps_rule(
    "a new date, start or zone clears every check-in",
    all_workshops(before, after, edited: (_, earlier, later) => {
      not is_rescheduled(earlier, later) or fairness.clears_check_ins(earlier.line, later.line)
    }),
  )
  proved require new_start_clears_check_ins

  door_is_staffed = tx.keeps_rule(
    "only an organizer works the door, once it's open",
    all_door_work(
      before,
      after,
      (earlier, _) => is_organizer(tx) and tx.now >= earlier.starts - 1h,
    ),
  )
  proved require door_is_staffed

  last_call_is_due = tx.keeps_rule(
    "last call waits for the start",
    all_door_work(before, after, (earlier, later) => {
      later.line.has_had_last_call == earlier.line.has_had_last_call or tx.now >= earlier.starts
    }),
  )
  proved require last_call_is_due

  checked_in_are_spared = tx.keeps_rule(
    "last call takes nothing from a party that's checked in",
    all_lines(before, after, fairness.last_call_spares_checked_in),
  )
  proved require checked_in_are_spared

  door_takes_own_steps = tx.keeps_rule(
    "the door only changes a line by its own steps",
    all_door_work(before, after, (earlier, later) => {
      has_same_setup(earlier, later) and fairness.is_door_step(earlier.line, later.line)
    }),
  )
  proved require door_takes_own_steps
}

// Tests each change to who has come, unless it's the clearing that goes with a new start.
fn all_door_work(before: State, after: State, rule: fn(Workshop, Workshop) -> Bool) -> Bool {
  all_workshops(
    before,
    after,
    added: later => fairness.leaves_door_alone(Line { terms: later.line.terms }, later.line),
    edited: (_, earlier, later) => {
      is_rescheduled(earlier, later)
        or fairness.leaves_door_alone(earlier.line, later.line)
        or rule(earlier, later)
    },
  )
}

fn is_rescheduled(earlier: Workshop, later: Workshop) -> Bool {
  earlier.listing.date != later.listing.date
    or earlier.listing.start_time != later.listing.start_time
    or earlier.time_zone != later.time_zone
}

// Who may write a note, until when, and when it goes.
fn note_rules(before: State, after: State, edit tx: saved_state.Tx) {
  // Nobody asks for old notes to go, so this lets that off the two rules about whose they are.
  only_old_notes_go = after.notes.all_changes(before.notes, ((id, _), _, note) => {
    note is none and before.workshops.read(id, saved => tx.now >= saved.ends() + 720h) == true
  })

  // A note's owner is who may read it, so that has to be the patron in its key.
  only_own_notes = after.notes.all_changes(before.notes, ((_, patron_id), _, note) => match note {
    some(written) => patron_id == tx.user_id and written.owner == patron_id
    none => patron_id == tx.user_id or is_organizer(tx)
  })

  notes_are_own =
    tx.keeps_rule("nobody writes someone else's note", only_own_notes or only_old_notes_go)
  proved require notes_are_own

  // A patron's own note counts too, or resizing their party could drop it on the way.
  no_workshop_changes = after.workshops.all_changes(before.workshops, (_, _, _) => false)
  notes_stay = after.notes.all_changes(before.notes, ((id, patron_id), _, _) => {
    (patron_id == tx.user_id and no_workshop_changes)
      or not (has_party(before, id, patron_id) and has_party(after, id, patron_id))
  })

  note_stays_with_party =
    tx.keeps_rule("a party that stays keeps its note", notes_stay or only_old_notes_go)
  proved require note_stays_with_party

  note_goes_with_party = tx.keeps_rule(
    "a party's note goes when it does",
    all_workshops(before, after, edited: (id, earlier, later) => {
      has_no_notes_left(after, id, earlier.line, later.line)
    }),
  )
  proved require note_goes_with_party

  notes_close_at_start = tx.keeps_rule(
    "no note is written once a workshop has started or been canceled",
    after.notes.all_changes(before.notes, ((id, _), _, note) => {
      note is none or (before.workshops.get(id) is some(saved) and is_open(saved, tx.now))
    }),
  )
  proved require notes_close_at_start
}

fn has_party(db: State, id: Str, patron_id: Str) -> Bool {
  db.workshops.get(id) is some(saved) and saved.line.parties.any(it => it.patron_id == patron_id)
}

// Whether each party that has gone from this workshop's line has left no note behind.
fn has_no_notes_left(after: State, id: Str, earlier: Line, later: Line) -> Bool {
  staying = Set.of(later.parties.map(it => it.patron_id))
  earlier.parties.all(it => staying.has(it.patron_id) or not after.notes.has((id, it.patron_id)))
}

// A Tally can't go past the day's limit, so these two bound the history that a patron adds.
fn allowance_rules(before: State, after: State, edit tx: saved_state.Tx) {
  tallies_go_up = tx.keeps_rule(
    "a patron's tally only starts again on a new day",
    after.tallies.all_changes(before.tallies, (patron_id, earlier, later) => {
      patron_id == tx.user_id and is_one_more(earlier, later, time.date(tx.now))
    }),
  )
  proved require tallies_go_up

  is_tallied = after.tallies.get(tx.user_id) != before.tallies.get(tx.user_id)
  sizes_are_tallied = tx.keeps_rule(
    "each sign-up and change of size is tallied",
    is_tallied or all_lines(before, after, fairness.sets_no_size),
  )
  proved require sizes_are_tallied
}

fn is_one_more(earlier: Tally?, later: Tally?, today: time.Date) -> Bool {
  so_far = if earlier is some(tally) and tally.day == today { tally.changes } else { 0 }
  later is some(tally) and tally.day == today and tally.changes == so_far + 1
}

fn is_organizer(tx: saved_state.Tx) -> Bool { tx.role >= Role.organizer.rank() }

// Whether everything that an organizer decides is the same in both.
fn has_same_setup(earlier: Workshop, later: Workshop) -> Bool {
  later == Workshop { ..earlier, line: later.line } and later.line.terms == earlier.line.terms
}

// Tests each workshop that has changed. One that's added or removed passes, unless there's a test
// for that too. `edited` is given the workshop's id, and then its two versions.
fn all_workshops(
  before: State,
  after: State,
  edited: fn(Str, Workshop, Workshop) -> Bool,
  added: fn(Workshop) -> Bool = always_passes,
  removed: fn(Workshop) -> Bool = always_passes,
) -> Bool {
  after.workshops.all_changes(before.workshops, (id, old_row, new_row) => match (old_row, new_row) {
    (some(earlier), some(later)) => edited(id, earlier, later)
    (none, some(later)) => added(later)
    (some(earlier), none) => removed(earlier)
    (none, none) => true
  })
}

fn always_passes(_: Workshop) -> Bool { true }

// Tests each changed workshop's line. A workshop that isn't there counts as having an empty line,
// so adding or removing one is no way around a rule.
fn all_lines(before: State, after: State, rule: readonly fn(Line, Line) -> Bool) -> Bool {
  all_workshops(
    before,
    after,
    added: later => rule(Line { terms: later.line.terms }, later.line),
    edited: (_, earlier, later) => rule(earlier.line, later.line),
    removed: earlier => rule(earlier.line, Line { terms: earlier.line.terms }),
  )
}

// For claims. Whether a workshop is in both states, with all the same parties.
pub spec fn has_same_parties(before: State, after: State, id: Str) -> Bool {
  before.workshops.row(id) is some(earlier)
    and after.workshops.row(id) is some(later)
    and fairness.keeps_everyone(earlier.line, later.line)
}
