// How organizers run the door on the day.
import server/backend { Staff, Tx }
import ./access
import ./changes
import ./refusals
import ./state { State }
import ./workshop { Workshop }

// This takes just a ticket, since a party has come whatever its size or place has become.
export mutation check_in(staff: Staff, edit db: State, edit tx: Tx, id: Text, ticket: Int) {
  saved = access.workshop_at_door(db, staff, id, tx.now)
  party = access.party_with_ticket(saved, staff, ticket)
  line = saved.line.after_checking_in(party.patron_id) catch refusal {
    fail refusals.explain(refusal)
  }

  changes.save(edit db, edit tx, id, saved, Workshop { ..saved, line })
}

export mutation undo_check_in(staff: Staff, edit db: State, edit tx: Tx, id: Text, ticket: Int) {
  saved = access.workshop_at_door(db, staff, id, tx.now)
  party = access.party_with_ticket(saved, staff, ticket)
  line = saved.line.after_undoing_check_in(party.patron_id) catch refusal {
    fail refusals.explain(refusal)
  }

  changes.save(edit db, edit tx, id, saved, Workshop { ..saved, line })
}
