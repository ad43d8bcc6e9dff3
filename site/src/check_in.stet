// Checking a party in at the door, which takes one tap unless it's absent, and undoing that.
import widgets/dialog
import widgets/toasts
import ../../src/desk { Guest }
import ../../src/door
import ./door_forms { Question }
import ./wording

// It leaves an absent party to `on.come_late`, which should open a LatecomerDialog.
pub view CheckInButton(id: Str, guest: Guest, on.come_late) {
  <button
    aria-label="Check in {guest.name}"
    on.click={
      if guest.place.absence is none { await check_in_at_once(id, guest) } else { on.come_late() }
    }
  >
    "Check in"
  </button>
}

// One tap checks in just this row's party, and never one that's shown as absent. It may still be a
// latecomer, if last call has only just been made.
pub fn check_in_at_once(id: Str, guest: Guest) {
  proved require guest.place.absence is none
  claim before Server.door.check_in(_, ticket) { ticket == guest.place.ticket }

  await check_in_and_announce(id, guest)
}

// The rows move whenever anyone is checked in, so a tap may have landed on the wrong one. `guest`
// is the party as it was shown then. Like ChairsDialog, this stays if another organizer is quicker.
pub view LatecomerDialog(id: Str, guest: Guest, on.close) {
  <dialog.Dialog aria-label="Confirm check-in" on.close={on.close()}>
    <form
      on.submit={
        await check_in_and_announce(id, guest)
        on.close()
      }
    >
      <Question>"Check in {guest.name}'s party of {guest.place.size}?"</Question>
      <p>
        "Ticket {guest.place.ticket} was absent at last call, so it goes to the back of the line. This can't be undone."
      </p>
      <footer>
        <button type="button" on.click={on.close()}>"Cancel"</button>
        <button class="primary">"Check in party"</button>
      </footer>
    </form>
  </dialog.Dialog>
}

// Only a latecomer moves, so only its place is announced.
fn check_in_and_announce(id: Str, guest: Guest) {
  if await Server.door.check_in(id, guest.place.ticket) is some(place) {
    toasts.show(wording.arrival(guest.name, place))
  }
}

pub view UndoButton(id: Str, guest: Guest) {
  <button
    class="ghost small"
    aria-label="Undo check-in for {guest.name}"
    on.click={await Server.door.undo_check_in(id, guest.place.ticket)}
  >
    "Undo"
  </button>
}
