// The panel on a workshop's screen where a patron signs up, and then sees how their party stands.
import calls
import icons { Icon }
import widgets/dialog
import widgets/toasts
import ../../share/board { Place }
import ../../share/seating { Absence }
import ../../src/account
import ../../src/catalog { Poster }
import ../../src/parties { Note }
import ./party_forms { NoteDialog, ResizeDialog, SignUpForm }
import ./sign_in { SignInButton }
import ./wording

pub view PartyPanel(poster: Poster, is_signed_in: Bool) {
  <div class="card stack party" tabindex="-1">
    match (poster.board.mine(), poster.stage) {
      (some(place), _) if place.absence is some(loss) => <AbsentParty
        poster={poster}
        place={place}
        loss={loss}
      />
      (some(place), :open | :started) => <OwnParty key={poster.id} poster={poster} place={place}/>
      (some(place), _) => {
        <h2>{wording.ending(place)}</h2>
        <OwnNote id={poster.id} may_write={false}/>
      }
      (none, :open) if is_signed_in => <SignUpForm poster={poster}/>
      (none, :open) => <Invitation/>
      (none, _) => <h2>"Sign-up is closed"</h2>
    }
  </div>
}

view Invitation() {
  <h2>"Want to come?"</h2>
  <p>"It's free. One person signs up for the whole party, and you all get in together."</p>
  <SignInButton class="primary">"Sign in to get seats"</SignInButton>
}

view OwnParty(poster: Poster, place: Place) {
  live decision = calls.deciding_on(place.booking())
  live leaving: Str = if place.is_seated() { "Give up our seats" } else { "Leave the line" }
  var is_resizing = false

  action leave() {
    skip if running

    detail = if poster.stage is :open {
      "If you sign up again, you'll start at the back of the line."
    } else {
      "The workshop has started, so you can't sign up again."
    }

    if await dialog.confirm(
      "{@leaving}?",
      detail: detail,
      accept: "Leave",
      decline: "Stay",
      is_destructive: true,
    ) {
      await Server.parties.leave(poster.id, @decision.seen)
      toasts.show("You're off the list. Thanks for letting us know.")
    }
  }

  <div class="stack" role="status">
    if place.position is some(position) {
      <Waiting place={place} position={position} pass_limit={poster.board.terms.pass_limit}/>
    } else {
      <Seated place={place}/>
    }
    <p class="door-advice">{wording.door_advice(poster.board, place)}</p>
  </div>
  <OwnNote id={poster.id} may_write={poster.stage is :open}/>
  <div class="row buttons">
    <button on.click={@is_resizing = true}>"Change size"</button>
    <button on.click={leave()}>{@leaving}</button>
  </div>
  if @is_resizing {
    <ResizeDialog poster={poster} place={place} on.close={@is_resizing = false}/>
  }
}

view AbsentParty(poster: Poster, place: Place, loss: Absence) {
  live lost: Str = if loss is :lost_seats { "its seats" } else { "its place in line" }

  <h2>{wording.ending(place)}</h2>
  <p>"It wasn't checked in at last call, so it lost {@lost}."</p>
  if poster.stage is :started {
    <p class="door-advice">{wording.door_advice(poster.board, place)}</p>
  }
  <OwnNote id={poster.id} may_write={false}/>
}

view OwnNote(id: Str, may_write: Bool) {
  live saved = Server.parties.my_note(id)
  var is_editing = false

  note = @saved else return

  if note.is_blank() and not may_write { return }

  <p class="note row">
    if not note.is_blank() { <q>{note}</q> }
    if may_write {
      <button class="link" on.click={@is_editing = true}>
        if note.is_blank() { "Add a note for the organizers" } else { "Edit note" }
      </button>
    }
    if not note.is_blank() { <DeleteNoteButton id={id} note={note}/> }
  </p>
  if @is_editing {
    <NoteDialog id={id} note={note} on.close={@is_editing = false}/>
  }
}

view DeleteNoteButton(id: Str, note: Note) {
  live decision = calls.deciding_on(note)

  action delete() {
    skip if running

    detail = "The organizers will no longer see it. This can't be undone."
    if await dialog.confirm(
      "Delete your note?",
      detail: detail,
      accept: "Delete",
      is_destructive: true,
    ) {
      await Server.parties.delete_note(id, @decision.seen)
    }
  }

  <button class="link" on.click={delete()}>"Delete note"</button>
}

view Seated(place: Place) {
  <div class="ticket seated">
    <Icon name={icons.circle_check} class="tick"/>
    <h2>"You're in"</h2>
    <p>"Party of {place.size} · Ticket {place.ticket}"</p>
  </div>
  <p class="outlook">
    "We're holding {wording.seats(place.size)} for you. If your plans change, tell us here, so that someone else can come."
  </p>
}

view Waiting(place: Place, position: Int, pass_limit: Int) {
  <div class="ticket" class.saving={place.saved_seats is not none}>
    <h2>"You're {wording.ordinal(position)} in line"</h2>
    <p>"Party of {place.size} · Ticket {place.ticket}"</p>
    <dl>
      <div><dt>"Times passed"</dt><dd>"{place.passes} of {pass_limit}"</dd></div>
      <div><dt>"Seats saved"</dt><dd>"{place.saved_seats else 0} of {place.size}"</dd></div>
    </dl>
  </div>
  <p class="outlook">"{outlook(place, pass_limit)} We'll email you if you get in."</p>
}

// Says what will happen next to a party that's waiting.
fn outlook(place: Place, pass_limit: Int) -> Text {
  passes_left = pass_limit - place.passes
  if passes_left > 0 {
    return "Smaller parties may pass you {passes_left.with_noun("more time", "more times")}. After that, seats are saved for you."
  }

  saved = place.saved_seats
    else return "Nobody can pass you now. Seats are being saved for a party ahead of you first."
  needed = (place.size - saved).with_noun("more seat", "more seats")
  caveat = if place.position == 1 {
    ""
  } else {
    " A party ahead of you that fits still goes first."
  }

  "Nobody can pass you now. Empty seats are being saved for you, and you need {needed}.{caveat}"
}
