// Where an organizer finds each party as it arrives, and checks it in.
import icons { Icon }
import text_search
import ../../src/catalog
import ../../src/desk { Guest }
import ../../src/door
import ./guest_table { Group, GuestTable, group_of }
import ./layout { Shell }

view DoorScreen(id: Text) at "/desk/{id}/door" in Shell {
  live poster = await Server.catalog.one(id)
  live guests = await Server.desk.guests(id)
  live status = await Server.door.status(id)
  live board = @poster.board
  var search = ""
  live found = @guests.filter(guest => is_match(guest, @search.trim()))

  <title>"Door for {@poster.listing.title}"</title>
  <header>
    <hgroup>
      <h1>{@poster.listing.title}</h1>
      <p>
        "Seats: {@board.taken_seats()} taken, {@board.saved_seats()} saved, {@board.free_seats()} free"
      </p>
    </hgroup>
    <a class="button" href="/desk/{id}"><Icon name={icons.clipboard_list}/>"Roster"</a>
  </header>
  if not @status.is_open {
    <p class="alert">
      match @poster.stage {
        :open | :started => "The door opens an hour before the start."
        :ended => "The door closed when this workshop ended."
        :canceled => "This workshop has been canceled."
      }
    </p>
    return
  }

  <input
    type="search"
    aria-label="Find a party"
    placeholder="Name or ticket"
    autocomplete="off"
    data-never-store=""
    value={edit @search}
  />
  if @found.is_empty() {
    <p class="empty">
      if @guests.is_empty() { "Nobody has signed up." } else { "No party matches that." }
    </p>
  }
  for group in Group.all if @found.any(guest => group_of(guest) == group) {
    <h2>{group.label}</h2>
    <GuestTable poster={@poster} guests={@found} group={group} is_at_door={true}/>
  }
}

// A ticket has to match in full, or 5 would find 15 too.
fn is_match(guest: Guest, search: Str) -> Bool {
  search.to_int() == guest.place.ticket or text_search.contains(guest.name, search)
}
