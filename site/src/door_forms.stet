// The door's dialogs, for last call, and for adding a walk-in or chairs.
import calls
import widgets/dialog
import widgets/toasts
import ../../share/seating { Seats, Terms, WalkInName }
import ../../src/desk { Guest }
import ../../src/door { LastCall }
import ./layout { Field }
import ./wording

pub view LastCallDialog(id: Str, outcome: LastCall, guests: [Guest], on.close) {
  live decision = calls.deciding_on(outcome)

  <dialog.Dialog aria-label="Confirm last call" on.close={on.close()}>
    <form
      on.submit={
        await Server.door.call_last(id, @decision.seen)
        on.close()
      }
    >
      <Question>"Make last call?"</Question>
      <p>"Each party that isn't checked in loses its seats or its place. This can't be undone."</p>
      <h3>"Would be absent"</h3>
      <PartyList label="Would be absent" tickets={outcome.absent} guests={guests}/>
      <h3>"Would be seated"</h3>
      <PartyList label="Would be seated" tickets={outcome.seated} guests={guests}/>
      <footer>
        <button type="button" on.click={on.close()}>"Not yet"</button>
        <button class="primary">"Make last call"</button>
      </footer>
    </form>
  </dialog.Dialog>
}

// A dialog's heading, which takes the focus. Otherwise the first button would, and a long dialog
// would open scrolled down to it.
pub view Question(children: view()) {
  <h2 tabindex="-1" autofocus>children()</h2>
}

pub view PartyList(label: Str, tickets: [Int], guests: [Guest]) {
  live by_ticket = Map.of(guests, guest => (guest.place.ticket, guest))

  <ul class="party-list" aria-label={label}>
    if tickets.is_empty() { <li>"Nobody"</li> }
    for ticket in tickets key ticket {
      <li>
        "Ticket {ticket}"
        if @by_ticket.get(ticket) is some(guest) { ": {guest.name}, party of {guest.place.size}" }
      </li>
    }
  </ul>
}

pub view WalkInDialog(id: Str, terms: Terms, on.close) {
  fn add(name: WalkInName, size: Seats) {
    place = await Server.door.add_walk_in(id, name, size)
    toasts.show(wording.arrival(name, place))
  }

  <dialog.Dialog aria-label="New walk-in" on.close={on.close()}>
    // allow(unchecked-edit): It only adds a party, and starts from nothing that's saved.
    <form
      data-never-store=""
      on.submit={
        await add(form)
        on.close()
      }
    >
      <h2>"Add a walk-in"</h2>
      <Field label="Name" name="name" autocomplete="off" required/>
      <Field label="People" name="size" type="number" value="1" required/>
      <p class="muted">
        "A party of up to {terms.size_allowed()} joins at the back. Its size can't be changed afterward."
      </p>
      <footer>
        <button type="button" on.click={on.close()}>"Cancel"</button>
        <button class="primary">"Add party"</button>
      </footer>
    </form>
  </dialog.Dialog>
}

// How many chairs a party took when the organizer asked.
pub data ChairOffer { guest: Guest, chairs: Int }

// `dialog.confirm` would close along with the party's row, if another organizer seated it first.
// This stays, so that the answer is refused and the organizer is told why.
pub view ChairsDialog(offer: ChairOffer, on.accept, on.close) {
  live chairs = offer.chairs.with_noun("chair", "chairs")

  <dialog.Dialog aria-label="Confirm chairs" on.close={on.close()}>
    <form on.submit={on.accept()}>
      <Question>"Add {@chairs} for {offer.guest.name}'s party?"</Question>
      <p>"The party is seated at once, and the workshop keeps the extra seats."</p>
      <footer>
        <button type="button" on.click={on.close()}>"Cancel"</button>
        <button class="primary">"Add {@chairs}"</button>
      </footer>
    </form>
  </dialog.Dialog>
}
