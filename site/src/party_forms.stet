// The forms about a party. Each says where a size would put them before they commit to it.
import calls
import editing { Draft }
import icons { Icon }
import widgets/dialog
import ../../share/seating { Seats, Terms }
import ../../src/catalog { Poster }
import ../../src/parties { Forecast, Note }
import ./wording
import ../../share/board { Place }

pub view SignUpForm(poster: Poster) {
  var size: Seats = 1
  live forecast = Server.parties.forecast(poster.id, @size)

  <h2>"Sign up"</h2>

  // allow(unchecked-edit): It only adds a party, and starts from nothing that's saved.
  <form
    on.submit={await Server.parties.sign_up(poster.id, poster.board.terms.pass_limit, @size, form)}
  >
    <SizePicker size={edit @size} terms={poster.board.terms}/>
    <ForecastNote forecast={@forecast} problem={@forecast.failure?.message}/>
    <NoteField name="note"/>
    <button class="primary">
      if @forecast?.place.position is none { "Sign up" } else { "Join the line" }
    </button>
    <small class="muted">"Only organizers see your name and your note."</small>
  </form>
}

pub view ResizeDialog(poster: Poster, place: Place, on.close) {
  var size: Seats = place.size
  live forecast = Server.parties.forecast(poster.id, @size)
  live is_growing = @size > place.size
  live loses_seats = place.is_seated() and @forecast?.place.is_seated() == false
  live decision = calls.deciding_on(place.booking())

  // They agree with a checkbox, since a button's words could change just as it's being pressed.
  var may_lose_seats = false

  // A tick is for one size, and only lasts while its box is in sight.
  task clear_tick {
    restart on @size, @loses_seats

    @may_lose_seats = false
  }

  <dialog.Dialog aria-label="Your party's size" on.close={on.close()}>
    <form
      on.submit={
        await Server.parties.resize(
          poster.id,
          poster.board.terms.pass_limit,
          @decision.seen,
          @size,
          @loses_seats and @may_lose_seats,
        )
        on.close()
      }
    >
      <h2>"Change your party's size"</h2>
      <SizePicker
        size={edit @size}
        terms={poster.board.terms}
        current={place.size}
        may_grow={poster.stage is :open}
      />
      if poster.stage is not :open {
        <p class="muted">"A smaller party keeps its place. It's too late to make it larger."</p>
      } else if @is_growing {
        <p class="alert warning">
          "A larger party goes to the back of the line, with a new ticket."
        </p>
      } else {
        <p class="muted">"A smaller party keeps its place. A larger one goes to the back."</p>
      }
      if @is_growing or (@size < place.size and not place.is_seated()) {
        <ForecastNote forecast={@forecast} problem={@forecast.failure?.message}/>
      }
      if @loses_seats {
        <label>
          <input type="checkbox" checked={edit @may_lose_seats}/>
          "Give up our {wording.seats(place.size)} and wait"
        </label>
      }
      <footer>
        <button type="button" on.click={on.close()}>"Cancel"</button>
        <button
          class="primary"
          disabled={@size == place.size or (@loses_seats and not @may_lose_seats)}
        >
          "Save size"
        </button>
      </footer>
    </form>
  </dialog.Dialog>
}

pub view NoteDialog(id: Str, note: Note, on.close) {
  var draft = Draft.of(note)

  <dialog.Dialog aria-label="Your note" on.close={on.close()}>
    <form
      edits={edit @draft}
      key={id}
      on.submit={
        await Server.parties.set_note(id, form)
        on.close()
      }
    >
      <h2>"Your note"</h2>
      <NoteField value={edit @draft}/>
      <footer>
        <button type="button" on.click={on.close()}>"Cancel"</button>
        <button class="primary">"Save note"</button>
      </footer>
    </form>
  </dialog.Dialog>
}

// People share a library's computers, so an unsent note isn't kept on the device.
view NoteField(...textarea) {
  <div>
    <label>
      "Note for the organizers"
      <textarea
        rows="2"
        placeholder="Optional, such as ages or access needs"
        data-never-store=""
        ...
      ></textarea>
    </label>
    <small class="muted">
      "We delete it 30 days after the workshop ends. You can delete it sooner."
    </small>
  </div>
}

// A party whose `current` size is over the largest may still choose any smaller one.
view SizePicker(edit size: Seats, terms: Terms, current: Seats = 1, may_grow: Bool = true) {
  live most = if may_grow { max(terms.size_allowed(), current) } else { current }

  <div>
    <label for="party-size">"How many are coming, counting you?"</label>
    <div class="stepper">
      <button
        type="button"
        aria-label="One fewer"
        disabled={@size <= 1}
        on.click={@size = max(@size - 1, 1)}
      >
        <Icon name={icons.minus}/>
      </button>
      <select id="party-size" value={edit @size}>
        for count in 1..=max(@most, @size) key count { <option value="{count}">"{count}"</option> }
      </select>
      <button
        type="button"
        aria-label="One more"
        disabled={@size >= @most}
        on.click={@size = min(@size + 1, @most)}
      >
        <Icon name={icons.plus}/>
      </button>
    </div>
    if terms.largest_party is not none {
      <small class="muted">"This workshop takes parties of up to {terms.size_allowed()}."</small>
    }
  </div>
}

view ForecastNote(forecast: Forecast?, problem: Str?) {
  <p class="forecast" class.seated={forecast?.place.is_seated() == true} role="status">
    if problem is some(message) { {message} } else if forecast is some(known) { {describe(known)} }
  </p>
}

fn describe(forecast: Forecast) -> Text {
  Forecast { place, parties_passed } = forecast
  match (place.position, place.saved_seats) {
    (none, _) if parties_passed == 0 => "There's room. You'd be in right away."
    (none, _) => "You'd be in right away, passing {parties_passed.with_noun("larger party", "larger parties")}."
    (some(position), some(saved)) if saved > 0 =>
      "You'd be {wording.ordinal(position)} in line, with {wording.seats_saved(saved, place.size)}."
    (some(position), _) => "You'd be {wording.ordinal(position)} in line."
  }
}
