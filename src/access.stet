// Who may see and do what. Queries and mutations get their rows from these functions, and don't
// test the user themselves.
import ./state { State }
import ./workshop { Workshop }

// Anyone may see the workshops that haven't started. The soonest comes first.
pub fn upcoming_workshops(db: State, now: Moment) -> List<(Text, Workshop)> {
  db.workshops.all_by(it => it.starts).after(now).to_list()
}
