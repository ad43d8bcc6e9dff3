// Where an organizer finds each party as it arrives and checks it in, adds walk-ins and chairs,
// and makes last call.
import calls
import icons { Icon }
import widgets/toasts
import ../../share/board { Place }
import ../../src/catalog
import ../../src/desk { Guest }
import ../../src/door
import ./check_in { LatecomerDialog }
import ./door_forms { ChairOffer, ChairsDialog, LastCallDialog, PartyList, WalkInDialog }
import ./door_table { DoorTable }
import ./guest_table { Group, group_of }
import ./layout { Shell }
import ./searching
import ./wording

view DoorScreen(id: Text) at "/desk/{id}/door" in Shell {
  live poster = await Server.catalog.one(id)
  live guests = await Server.desk.guests(id)
  live status = await Server.door.status(id)
  live board = @poster.board
  var search = ""
  var is_adding = false
  var is_calling = false
  var chair_offer: ChairOffer? = none
  var latecomer: Guest? = none
  live found = @guests.filter(guest => is_match(guest, @search.trim()))

  action offer_chairs(guest: Guest) {
    restart if running

    chairs = await Server.door.chairs_needed(id, guest.place.ticket)
    @chair_offer = ChairOffer { guest, chairs }
  }

  // A refusal means that the offer is out of date, so its dialog closes either way.
  action add_chairs(offer: ChairOffer) {
    overlap if running

    @chair_offer = none

    // allow(unchecked-edit): This is the number in the dialog, and no refresh changes it.
    await Server.door.add_chairs(id, offer.guest.place.ticket, calls.Seen.of(offer.chairs))
    toasts.show("{offer.guest.name}'s party is seated.")
  }

  <title>"Door for {@poster.listing.title}"</title>
  <header>
    <hgroup>
      <h1>{@poster.listing.title}</h1>
      <p>
        "Seats: {@board.taken_seats()} taken, {@board.saved_seats()} saved, {@board.free_seats()} free"
      </p>
    </hgroup>
    <a class="button" href="/desk/{id}"><Icon name={icons.clipboard_list}/>"Roster"</a>
  </header>
  if not @status.is_open {
    <p class="alert">
      match @poster.stage {
        :open | :started => "The door opens an hour before the start."
        :ended => "The door closed when this workshop ended."
        :canceled => "This workshop has been canceled."
      }
    </p>
    return
  }

  <div class="row">
    <button on.click={@is_adding = true}>
      <Icon name={icons.user_round_plus}/>"Add a walk-in"
    </button>
    if @board.has_had_last_call {
      <span class="muted">"Last call has been made."</span>
    } else {
      <button disabled={@status.last_call is none} on.click={@is_calling = true}>
        <Icon name={icons.megaphone}/>"Last call"
      </button>
      if @status.last_call is none { <span class="muted">"You can make it from the start."</span> }
    }
  </div>
  if @is_adding {
    <WalkInDialog id={id} terms={@board.terms} on.close={@is_adding = false}/>
  }
  if @is_calling and @status.last_call is some(outcome) {
    <LastCallDialog id={id} outcome={outcome} guests={@guests} on.close={@is_calling = false}/>
  }
  if @latecomer is some(guest) {
    <LatecomerDialog id={id} guest={guest} on.close={@latecomer = none}/>
  }
  if @chair_offer is some(offer) {
    <ChairsDialog offer={offer} on.accept={add_chairs(offer)} on.close={@chair_offer = none}/>
  }
  if @board.has_had_last_call and @board.saving_for() is some(place) {
    <SavedSeats place={place} held_back={@status.held_back} guests={@guests}/>
  }
  <input
    type="search"
    aria-label="Find a party"
    placeholder="Name or ticket"
    autocomplete="off"
    data-never-store=""
    value={edit @search}
  />
  if @found.is_empty() {
    <p class="empty">
      if @guests.is_empty() { "Nobody has signed up." } else { "No party matches that." }
    </p>
  }
  for group in Group.all if @found.any(guest => group_of(guest) == group) {
    <h2>{group.label}</h2>
    <DoorTable
      poster={@poster}
      guests={@found}
      group={group}
      on.add_chairs={offer_chairs(value)}
      on.come_late={@latecomer = value}
    />
  }
}

// Saved seats stay saved unless an organizer removes their party, so this says what that would do.
view SavedSeats(place: Place, held_back: [Int], guests: [Guest]) {
  guest = guests.first_where(it => it.place.ticket == place.ticket) else return
  saved = place.saved_seats else return

  <div class="saved-seats">
    <p>
      "{guest.name}, ticket {place.ticket}, has {wording.seats_saved(saved, place.size)}. Removing that party would seat:"
    </p>
    <PartyList label="Held back" tickets={held_back} guests={guests}/>
  </div>
}

// A ticket has to match in full, or 5 would find 15 too.
fn is_match(guest: Guest, search: Str) -> Bool {
  search.to_int() == guest.place.ticket or searching.contains(guest.name, search)
}
