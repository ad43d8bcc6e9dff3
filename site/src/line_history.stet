// Everything that has happened to a line, so that anyone can check why they were passed.
import calls
import locale
import widgets/relative_time { RelativeTime }
import ../../src/catalog
import ../../src/events { Event }
import ./wording

pub view LineHistory(id: Str) {
  <div class="history"><HistoryPage id={id} before=""/></div>
}

// Each page draws the next below itself, once that's asked for.
view HistoryPage(id: Str, before: Str) {
  live loaded = Server.catalog.history(id, before)
  live shown = calls.keep_previous(@loaded)
  var shows_more = false

  page = @shown.value else return

  if page.items.is_empty() { <p class="muted">"Nobody has signed up yet."</p> }
  for item in page.items {
    <div class="entry" class.amber={is_about_passes(item.event)}>
      <p>{describe(item.event)}</p>
      <RelativeTime at={item.at} is_past={true} class="muted when"/>
    </div>
  }
  if page.next is some(next) {
    if @shows_more {
      <HistoryPage id={id} before={next}/>
    } else {
      <button class="link" on.click={@shows_more = true}>"Show earlier changes"</button>
    }
  }
}

fn is_about_passes(event: Event) -> Bool {
  event is :saving_began(_, _) or (event is :seated(_, _, passed) and not passed.is_empty())
}

fn describe(event: Event) -> Text {
  match event {
    :signed_up(ticket, size) => "Ticket {ticket} signed up as a party of {size}."
    :left(ticket, size) => "Ticket {ticket}, a party of {size}, left."
    :removed(ticket, size) => "An organizer removed ticket {ticket}, a party of {size}."
    :shrank(ticket, size) => "Ticket {ticket} shrank to {size}, and kept its place."
    :grew(ticket, size, new_ticket) =>
      "Ticket {ticket} grew to {size}, and went to the back as ticket {new_ticket}."
    :seated(ticket, size, passed) => "Ticket {ticket} got {wording.seats(size)}{passing(passed)}."
    :saving_began(ticket, _) => "We began saving seats for ticket {ticket}."
    :seats_set(seats) => "An organizer changed the room to {wording.seats(seats)}."
    :limit_set(pass_limit) => "An organizer changed the pass limit to {pass_limit}."
    :largest_party_set(some(size)) => "An organizer changed the largest party to {size}."
    :largest_party_set(none) => "An organizer allowed parties as large as the room."
    :walked_in(ticket, size) => "Ticket {ticket} walked in as a party of {size}."
    :last_call => "An organizer made last call."
    :absent(ticket, size, :lost_seats) =>
      "Ticket {ticket} was absent, and lost its {wording.seats(size)}."
    :absent(ticket, size, :lost_place) =>
      "Ticket {ticket}, a party of {size}, was absent, and lost its place."
    :came_late(ticket, _, new_ticket) =>
      "Ticket {ticket} came late, and went to the back as ticket {new_ticket}."
  }
}

fn passing(tickets: [Int]) -> Text {
  match tickets {
    [] => ""
    [ticket] => ", passing ticket {ticket}"
    else => ", passing tickets {locale.list(tickets.map(ticket => Text("{ticket}")))}"
  }
}
