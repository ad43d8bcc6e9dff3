// Proves that a note makes no difference to what other patrons and visitors can read. Nothing calls
// this code. access.tests tries the same on the whole server, with its mutations.
import calls
import error
import server/backend { Now, User }
import server/private_rows { Private }
import ../share/seating { Seats }
import ./catalog
import ./parties
import ./roles { Role }
import ./state { Note, State }

// Each query about workshops that a patron can call. Add a case for each new one.
pub type Query =
  | upcoming
  | one(id: Text)
  | history(id: Text, before: Text)
  | my_workshops
  | forecast(id: Text, size: Seats)
  | my_note(id: Text)

type Reply =
  | posters(List<catalog.Poster>)
  | poster(catalog.Poster)
  | history(catalog.History)
  | forecast(parties.Forecast)
  | note(Note)
  | signed_out
  | refused(calls.CallError)
  | failed(error.Error)

fn reply_to(query: Query, viewer: User?, db: State, now: Now) -> Reply fails nothing {
  {
    match (query, viewer) {
      (:upcoming, _) => Reply.posters(catalog.upcoming(viewer, db, now))
      (:one(id), _) => :poster(catalog.one(viewer, db, now, id))
      (:history(id, before), _) => :history(catalog.history(db, id, before))
      (_, none) => :signed_out
      (:my_workshops, some(user)) => :posters(parties.my_workshops(user, db, now))
      (:forecast(id, size), some(user)) => :forecast(parties.forecast(user, db, now, id, size))
      (:my_note(id), some(user)) => :note(parties.my_note(user, db, id))
    }
  } catch refusal {
    match refusal {
      calls.CallError(e) => :refused(e)
      error.Error(e) => :failed(e)
    }
  }
}

// Writing, changing or deleting someone's note changes no reply or refusal to an outsider.
pub fn a_note_changes_no_reply(
  edit db: State,
  viewer: User?,
  now: Now,
  query: Query,
  workshop_id: Text,
  writer_id: Text,
  note: Note?,
) -> ProofOnly<Bool> fails nothing {
  claim result

  if viewer is some(user) and (user.id == writer_id or user.role >= Role.organizer.rank()) {
    return proof_only(true)
  }

  before = reply_to(query, viewer, db, now)
  match note {
    some(text) => db.notes.put((workshop_id, writer_id), Private(writer_id, text))
    none => db.notes.remove((workshop_id, writer_id))
  }

  after = reply_to(query, viewer, db, now)
  proof_only(identical(before, after))
}
