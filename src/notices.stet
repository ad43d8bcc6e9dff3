// Decides who should be emailed about a change. notice_mail.stet writes and sends the mail.
import json { Json }
import server/jobs
import ../share/board { Board }
import ../share/line { Line }
import ./events { Event }
import ./workshop { Workshop }

// `had` is how many seats were saved for the party before the cut.
pub type News =
  | seated
  | saving_began
  | saved_seats_cut(had: Int)
  | removed
  | moved
  | canceled
  | lost_seats

pub News is Json { is_saved = true }

pub data Notice { workshop_id: Text, patron_id: Text, news: News }
pub Notice is Json { is_saved = true }

pub data Outbox {}

pub Outbox is jobs.Queue {
  name = "notices"
  Value = Notice
}

// Returns each piece of news, with the id of the patron that it's for.
pub fn news_of(was: Workshop, now: Workshop, events: [Event]) -> List<(Text, News)> {
  var found = List<(Text, News)>()
  for party in was.line.parties {
    if party.is_walk_in() { continue }

    // A latecomer is seated under its new ticket.
    ticket = now.line.party_of(party.patron_id)?.ticket else party.ticket
    for news in events.filter_map(event => news_for(ticket, event)) {
      found.push((party.patron_id, news))
    }

    if has_moved(was, now) { found.push((party.patron_id, :moved)) }
    if now.is_canceled { found.push((party.patron_id, :canceled)) }
  }

  if cut_news(was.line, now.line) is some(cut) { found.push(cut) }
  found
}

// Seats are only saved for one party at a time, so a cut is news to one patron at most.
fn cut_news(was: Line, now: Line) -> (Text, News)? {
  if now.terms.seats >= was.terms.seats { return none }
  place = try Board(was, none).saving_for()
  party = try was.parties.first_where(it => it.ticket == place.ticket and not it.is_walk_in())
  had = try place.saved_seats
  if has_fewer_saved(now, party.patron_id, had) {
    (party.patron_id, :saved_seats_cut(had))
  } else {
    none
  }
}

fn has_fewer_saved(line: Line, patron_id: Str, had: Int) -> Bool {
  Board(line, patron_id).mine()?.saved_seats is some(saved) and saved < had
}

fn news_for(own_ticket: Int, event: Event) -> News? {
  match event {
    :seated(ticket, _, _) if ticket == own_ticket => :seated
    :saving_began(ticket, _) if ticket == own_ticket => :saving_began
    :removed(ticket, _) if ticket == own_ticket => :removed
    :absent(ticket, _, :lost_seats) if ticket == own_ticket => :lost_seats
    else => none
  }
}

fn has_moved(was: Workshop, now: Workshop) -> Bool {
  (earlier, later) = (was.listing, now.listing)
  (earlier.room, earlier.date, earlier.start_time, earlier.end_time, was.time_zone)
    != (later.room, later.date, later.start_time, later.end_time, now.time_zone)
}

// Mail can be held up. This keeps "You're in" from reaching a party that has since left its seats.
pub fn Notice.is_still_true(self, workshop: Workshop, now: Moment) -> Bool {
  party = workshop.line.party_of(@patron_id)
  is_unfinished = workshop.stage(now).is_line_moving()
  match @news {
    :canceled => true
    :removed => party is none
    :lost_seats => party?.is_absent() == true
    :moved => party is not none and not workshop.is_canceled
    :seated => party?.is_seated == true and is_unfinished
    :saving_began =>
      Board(workshop.line, @patron_id).mine()?.saved_seats is not none and is_unfinished
    :saved_seats_cut(had) => has_fewer_saved(workshop.line, @patron_id, had) and is_unfinished
  }
}
