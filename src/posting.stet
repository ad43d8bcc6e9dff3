// How organizers post, edit and cancel workshops.
import calls { Edit, Seen }
import tzdata
import zone
import server/backend { Now, Staff, Tx }
import ../share/line { Line }
import ../share/passing
import ../share/seating { Terms }
import ./access
import ./refusals
import ./state { State }
import ./workshop { Listing, Workshop }
import ./changes

// All that's on an organizer's form.
pub data Details { listing: Listing, time_zone: Text, terms: Terms }

fn details_of(workshop: Workshop) -> Details {
  Details { listing: workshop.listing, time_zone: workshop.time_zone, terms: workshop.line.terms }
}

export query details(_: Staff, db: State, id: Text) -> Details {
  details_of(access.workshop(db, id))
}

// What a new workshop's form starts from, if it's a copy of another.
export query original(_: Staff, db: State, id: Text?) -> Details? {
  details_of(access.workshop(db, try id))
}

export query time_zones(_: Staff) -> List<Text> { tzdata.names() }

// Returns the new workshop's id.
export mutation post(_: Staff, edit db: State, edit tx: Tx, posted: Details) -> Text {
  Details { listing, time_zone, terms } = posted
  starts = start_of(listing, time_zone, tx.now)
  id = tx.new_id()

  // allow(slow-guard): Line's `where` loops over its parties, and a new line has none.
  db.workshops.insert(id, Workshop { listing, time_zone, starts, line: Line { terms } })
  id
}

export mutation update(
  _: Staff,
  edit db: State,
  edit tx: Tx,
  id: Text,
  change: Edit<Details>,
) -> Details {
  // To `State.rules`, an edit that changes no detail but drops a party would look like a removal.
  claim if succeeds { state.has_same_parties(old db, db, id) }

  saved = access.open_workshop(db, id, tx.now)
  Details { listing, time_zone, terms } = change.over(details_of(saved))
  starts = start_of(listing, time_zone, tx.now)
  is_rescheduled = (listing.date, listing.start_time, time_zone)
    != (saved.listing.date, saved.listing.start_time, saved.time_zone)
  kept = if is_rescheduled { saved.line.without_check_ins() } else { copy saved.line }
  line = refusals.explained(() => kept.with_terms(terms))
  proof passing.check_ins_pass_nobody(saved.line, kept, line)
  changes.save(edit db, edit tx, id, saved, Workshop { ..saved, listing, time_zone, starts, line })
  Details { listing, time_zone, terms }
}

export mutation cancel(_: Staff, edit db: State, edit tx: Tx, id: Text, seen: Seen<Listing>) {
  saved = access.open_workshop(db, id, tx.now)
  seen.check_unchanged(saved.listing)
  proof passing.standing_still_passes_nobody(saved.line)
  changes.save(edit db, edit tx, id, saved, Workshop { ..saved, is_canceled: true })
}

// Returns the moment that a workshop starts, or refuses times that can't be right.
fn start_of(listing: Listing, time_zone: Str, now: Moment) -> Moment {
  if listing.end_time <= listing.start_time {
    fail calls.invalid("It has to end after it starts.", field: "listing.end_time")
  }

  clocks = tzdata.load(time_zone)
    else fail calls.invalid("That isn't a time zone that we know.", field: "time_zone")
  starts = match clocks.to_moment(zone.LocalTime { date: listing.date, time: listing.start_time }) {
    :unique(moment) | :ambiguous(moment, _) => moment
    :skipped(_, _) =>
      fail calls.invalid("The clocks skip that time on that day.", field: "listing.start_time")
  }

  if starts <= now {
    fail calls.invalid("That date and time have already passed.", field: "listing.date")
  }

  starts
}
