// What organizers see of the workshops and of who is coming, and how they remove a party.
import calls { Seen }
import fields
import server/backend { Now, Staff, Tx, User }
import ../share/board { Booking, Place }
import ./access
import ./account
import ./catalog { Poster }
import ./changes
import ./refusals
import ./state { database, State }
import ./turnout { Turnout }

pub type Period = upcoming | past

pub data Summary { poster: Poster, turnout: Turnout? }

export query workshops(staff: Staff, db: State, now: Now, period: Period) -> List<Summary> {
  found = match period {
    :upcoming => access.started_workshops(db, now) + access.upcoming_workshops(db, now)
    :past => access.past_workshops(db, now)
  }

  found.map(((id, workshop)) => Summary {
    poster: Poster(id, workshop, staff.id, now),
    turnout: turnout.of(workshop.line),
  })
}

export query attendance(_: Staff, db: State, id: Text) -> Turnout? {
  turnout.of(access.workshop(db, id).line)
}

pub data Guest {
  place: Place,
  name: Text,
  email: Text,
  note: Text,
  is_checked_in: Bool,
  is_walk_in: Bool,
}

pub Guest is fields.Fields  // so that a table's columns can name its fields

// Returns every party, in the order of their tickets. Email addresses are kept with the accounts,
// which a query that takes `db` can't read.
export query guests(staff: Staff, id: Text) -> List<Guest> {
  (db, members) = (database.state(), database.members())
  access.named_places(db, staff, id).map(((party, place)) => Guest {
    place,
    name: party.walk_in_name else account.name_of(db, party.patron_id),
    email: members.get(party.patron_id)?.name else "",
    note: access.note(db, User.of_staff(staff), id, party.patron_id),
    is_checked_in: party.is_checked_in(),
    is_walk_in: party.is_walk_in(),
  })
}

// For a patron who cancels by phone, say. Their seats go to the line, as if they had left.
export mutation remove(staff: Staff, edit db: State, edit tx: Tx, id: Text, seen: Seen<Booking>) {
  // `State.rules` lets an organizer remove anyone. The party with this ticket goes, and no other.
  claim if succeeds {
    (old db).workshops.row(id) is some(was)
      and db.workshops.row(id) is some(now)
      and every party in was.line.parties {
        (party.ticket != seen.value.ticket)
          == any kept in now.line.parties { kept.patron_id == party.patron_id }
      }
  }

  saved = access.unfinished_workshop(db, id, tx.now)
  party = access.party_with_ticket(saved, staff, seen.value.ticket)
  seen.check_unchanged(Booking(party))

  line = refusals.explained(() => saved.line.after_leaving(party.patron_id))
  prove every other in saved.line.parties {
    (other.ticket != party.ticket) == any kept in line.parties { kept.patron_id == other.patron_id }
  }

  changes.save_line(edit db, edit tx, id, saved, line)
  db.notes.remove((id, party.patron_id))
}
