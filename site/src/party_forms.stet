// The forms about a party. Each says where a size would put them before they commit to it.
import calls
import icons { Icon }
import ../../share/seating { Seats }
import ../../src/catalog { Poster }
import ../../src/parties { Forecast }
import ./wording

pub view SignUpForm(poster: Poster) {
  var size: Seats = 1
  live forecast = Server.parties.forecast(poster.id, @size)

  <h2>"Sign up"</h2>

  // allow(unchecked-edit): It only adds a party, and starts from nothing that's saved.
  <form on.submit={await Server.parties.sign_up(poster.id, @size, form)}>
    <SizePicker size={edit @size} most={poster.board.terms.seats}/>
    <ForecastNote forecast={@forecast} problem={@forecast.failure?.message}/>
    <div>
      <label>
        "Note for the organizers"
        <textarea
          name="note"
          rows="2"
          placeholder="Optional, such as ages or access needs"
        ></textarea>
      </label>
    </div>
    <button class="primary">
      if @forecast?.place.position is none { "Sign up" } else { "Join the line" }
    </button>
    <small class="muted">"Only organizers see your name and your note."</small>
  </form>
}

view SizePicker(edit size: Seats, most: Seats) {
  <div>
    <label for="party-size">"How many are coming, counting you?"</label>
    <div class="stepper">
      <button
        type="button"
        aria-label="One fewer"
        disabled={@size <= 1}
        on.click={@size = max(@size - 1, 1)}
      >
        <Icon name={icons.minus}/>
      </button>
      <select id="party-size" value={edit @size}>
        for count in 1..=max(most, @size) key count { <option value="{count}">"{count}"</option> }
      </select>
      <button
        type="button"
        aria-label="One more"
        disabled={@size >= most}
        on.click={@size = min(@size + 1, most)}
      >
        <Icon name={icons.plus}/>
      </button>
    </div>
  </div>
}

view ForecastNote(forecast: Forecast?, problem: Str?) {
  <p class="forecast" class.seated={forecast?.place.is_seated() == true} role="status">
    if problem is some(message) { {message} } else if forecast is some(known) { {describe(known)} }
  </p>
}

fn describe(forecast: Forecast) -> Text {
  Forecast { place, parties_passed } = forecast
  match (place.position, place.saved_seats) {
    (none, _) if parties_passed == 0 => "There's room. You'd be in right away."
    (none, _) => "You'd be in right away, passing {parties_passed.with_noun("larger party", "larger parties")}."
    (some(position), some(saved)) if saved > 0 =>
      "You'd be {wording.ordinal(position)} in line, with {wording.seats_saved(saved, place.size)}."
    (some(position), _) => "You'd be {wording.ordinal(position)} in line."
  }
}
