// Every change to a posted workshop is saved here, along with what has to go with it.
import server/backend { Tx }
import ./events { Entry }
import ./state { State }
import ./workshop { Workshop }

pub fn save(edit db: State, edit tx: Tx, id: Str, was: Workshop, now: Workshop) {
  db.workshops.put(id, now)

  happened = events.between(was.line, now.line, tx.user_id)
  for event in happened {
    db.history.insert((id, tx.new_id()), Entry { at: tx.now, event })
  }
}
