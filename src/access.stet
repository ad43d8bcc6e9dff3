// Who may see and do what. Queries and mutations get their rows from these functions, and don't
// test the user themselves.
import calls
import ./state { State }
import ./workshop { Workshop }

// Anyone may see the workshops that haven't started. The soonest comes first.
pub fn upcoming_workshops(db: State, now: Moment) -> List<(Text, Workshop)> {
  db.workshops.all_by(it => it.starts).after(now).to_list()
}

// Anyone may see any workshop, though not who is in its line.
pub fn workshop(db: State, id: Str) -> Workshop {
  db.workshops.get(id) else fail calls.not_found("There's no such workshop.")
}

// Returns a workshop that can still be changed.
pub fn open_workshop(db: State, id: Str, now: Moment) -> Workshop {
  saved = workshop(db, id)
  match saved.stage(now) {
    :open => saved
    :started => fail calls.invalid("This workshop has already started, so its list is closed.")
    :canceled => fail calls.invalid("This workshop has been canceled.")
  }
}
