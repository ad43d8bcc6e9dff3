// Every change to a posted workshop is saved here, along with what has to go with it.
import server/backend { Tx }
import server/jobs { Queue }
import ../share/line { Line }
import ./events { Entry }
import ./state { State }
import ./workshop { Workshop }
import ./notices { Notice, Outbox }

pub fn save(edit db: State, edit tx: Tx, id: Str, was: Workshop, now: Workshop) {
  db.workshops.put(id, now)

  happened = events.between(was.line, now.line, tx.user_id)
  for event in happened {
    db.history.insert((id, tx.new_id()), Entry { at: tx.now, event })
  }

  // Whoever made the change can see it on their screen.
  for (patron_id, news) in notices.news_of(was, now, happened) {
    if patron_id != tx.user_id {
      Outbox {}.add(edit tx, id, Notice { workshop_id: id, patron_id, news })
    }
  }
}

// The same, for a change to nothing but its line.
pub fn save_line(edit db: State, edit tx: Tx, id: Str, was: Workshop, take line: Line) {
  save(edit db, edit tx, id, was, Workshop { ..was, line })
}
