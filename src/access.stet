// Who may see and do what. Queries and mutations get their rows from these functions, and don't
// test the user themselves.
import calls
import server/backend { Staff, User }
import server/private_rows
import server/store
import ../share/seating { Party }
import ./refusals
import ./roles { Role }
import ./state { Note, State }
import ./workshop { Workshop, longest_workshop }
import ./events { Entry }
import ../share/board { Place, places_in }

// Anyone may see the workshops that haven't started. The soonest comes first.
pub fn upcoming_workshops(db: State, now: Moment) -> List<(Text, Workshop)> {
  db.workshops.all_by(it => it.starts).after(now).to_list()
}

// The workshops that are going on now. The earliest comes first.
pub fn started_workshops(db: State, now: Moment) -> List<(Text, Workshop)> {
  recent = db.workshops.all_by(it => it.starts).after(now - longest_workshop).through(now).to_list()
  recent.filter(((_, saved)) => saved.stage(now) is :started)
}

// The rest of the workshops. The latest comes first.
pub fn past_workshops(db: State, now: Moment) -> List<(Text, Workshop)> {
  var found = db.workshops.all_by(it => it.starts).through(now).reversed().to_list()
  found.retain(((_, saved)) => saved.stage(now) is not :started)
  found
}

// Anyone may see any workshop, though not who is in its line.
pub fn workshop(db: State, id: Str) -> Workshop {
  db.workshops.get(id) else fail calls.not_found("There's no such workshop.")
}

// Returns a workshop that can still be edited and signed up for.
pub fn open_workshop(db: State, id: Str, now: Moment) -> Workshop {
  saved = unfinished_workshop(db, id, now)
  if saved.stage(now) is :started { fail calls.invalid("This workshop has already started.") }
  saved
}

// Returns a workshop that hasn't ended or been canceled, so its line can still change.
pub fn unfinished_workshop(db: State, id: Str, now: Moment) -> Workshop {
  saved = workshop(db, id)
  match saved.stage(now) {
    :open | :started => saved
    :ended => fail calls.invalid("This workshop has ended, so its list is closed.")
    :canceled => fail calls.invalid("This workshop has been canceled.")
  }
}

// Only organizers work the door.
pub fn workshop_at_door(db: State, _: Staff, id: Str, now: Moment) -> Workshop {
  saved = unfinished_workshop(db, id, now)
  if not saved.is_door_open(now) {
    fail calls.invalid("The door opens an hour before the start.")
  }

  saved
}

// Anyone may read a line's history. The newest entries come first, each with its id.
pub fn history(db: State, workshop_id: Str, before: Str, count: Int) -> store.Page<(Text, Entry)> {
  newest_first = db.history.all().under(workshop_id).reversed()
  newest_first.page(before, count, ((_, id), entry) => some((Text(id), copy entry)))
}

pub fn is_organizer(user: User) -> Bool { user.role >= Role.organizer.rank() }

// Only organizers may know whose each party is. Each place comes with its party.
pub fn named_places(db: State, _: Staff, workshop_id: Str) -> List<(Party, Place)> {
  line = workshop(db, workshop_id).line
  places = places_in(line)
  List.filled_by(places.size, i => (line.parties[i], places[i]))
}

// An organizer names a party by its ticket.
pub fn party_with_ticket(saved: Workshop, _: Staff, ticket: Int) -> Party {
  saved.line.parties.first_where(it => it.ticket == ticket)
    else fail calls.invalid("That party has just left, or taken a new ticket.")
}

// The workshops in which the user has a party. The earliest comes first.
pub fn own_workshops(db: State, user: User) -> List<(Text, Workshop)> {
  found = db.workshops.all_with_key(it => it.patrons, user.id).to_list()
  found.sorted_by(((_, saved)) => saved.starts)
}

// A patron never names the party that they're changing, so they can't name another's. An absent
// party is on the record, so they can't change that either.
pub fn own_party(saved: Workshop, user: User) -> Party {
  party =
    saved.line.party_of(user.id) else fail calls.invalid("You aren't signed up for this workshop.")
  if party.is_absent() { fail refusals.explain(:is_absent) }
  party
}

// Only its writer and the organizers may read a note. To anyone else, it's blank.
pub fn note(db: State, user: User, workshop_id: Str, patron_id: Str) -> Note {
  claim result == ""
    or is_organizer(user)
    or db.notes.row((workshop_id, patron_id))?.owner == user.id

  stored = db.notes.get((workshop_id, patron_id)) else return ""
  if stored.owner != user.id and not is_organizer(user) { return "" }
  stored.read(private_rows.read_as(stored.owner)) else ""
}
