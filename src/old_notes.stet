// Notes speak of children and disabilities, so they're deleted a while after their workshop.
import server/backend { Tx }
import server/jobs
import ./state { State, database }

const time_kept = 24h * 30

// Goes on until the server stops. Each sweep looks at every workshop, so it also finds the notes
// that fell due while the server was off.
pub fn keep_sweeping() { jobs.every(database, "delete old notes", 15m, sweep) }

fn sweep(edit db: State, edit tx: Tx) {
  claim every id: Text { has_no_old_notes(db, id, tx.now) }

  ids = db.workshops.keys_in(:all)
  for done, id in ids {
    invariant every i in 0..done { has_no_old_notes(db, ids[i], tx.now) }

    if db.notes.count_under(id) == 0 { continue }
    workshop = db.workshops.get(id) else panic("it has just been listed")
    if tx.now >= workshop.ends() + time_kept { _ = db.notes.remove_range(:under(id)) }
  }
}

spec fn has_no_old_notes(db: State, id: Str, now: Moment) -> Bool {
  workshop = db.workshops.row(id) else return true
  now < workshop.ends() + 720h or every patron_id: Text { db.notes.row((id, patron_id)) is none }
}
