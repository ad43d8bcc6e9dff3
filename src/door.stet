// How organizers run the door on the day.
import server/backend { Now, Staff, Tx }
import ./access
import ./changes
import ./refusals
import ./state { State }
import ./workshop { Workshop }

// What the door's screen needs, besides the roster.
pub data Door { is_open: Bool }

export query status(_: Staff, db: State, now: Now, id: Text) -> Door {
  saved = access.workshop(db, id)
  Door { is_open: saved.is_door_open(now) }
}

// This takes just a ticket, since a party has come whatever its size or place has become.
export mutation check_in(staff: Staff, edit db: State, edit tx: Tx, id: Text, ticket: Int) {
  saved = access.workshop_at_door(db, staff, id, tx.now)
  party = access.party_with_ticket(saved, staff, ticket)
  line = saved.line.after_checking_in(party.patron_id) catch refusal {
    fail refusals.explain(refusal)
  }

  changes.save(edit db, edit tx, id, saved, Workshop { ..saved, line })
}

export mutation undo_check_in(staff: Staff, edit db: State, edit tx: Tx, id: Text, ticket: Int) {
  saved = access.workshop_at_door(db, staff, id, tx.now)
  party = access.party_with_ticket(saved, staff, ticket)
  line = saved.line.after_undoing_check_in(party.patron_id) catch refusal {
    fail refusals.explain(refusal)
  }

  changes.save(edit db, edit tx, id, saved, Workshop { ..saved, line })
}
