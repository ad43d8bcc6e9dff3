// A workshop's card, and the parts of it that its own screen shows too.
import icons { Icon }
import locale
import time
import ../../share/board { Board }
import ../../src/catalog { Poster }
import ../../src/workshop { Audience }
import ./wording

pub view PosterGrid(posters: [Poster]) {
  <ul class="posters">
    for poster in posters { <PosterCard poster={poster}/> }
  </ul>
}

view PosterCard(poster: Poster) {
  live listing = poster.listing

  <li class="card poster" class.canceled={poster.stage is :canceled}>
    <DateTile date={@listing.date}/>
    <div>
      <h3><a href="/workshops/{poster.id}">{@listing.title}</a></h3>
      <p class="detail">
        <Icon name={icons.clock}/>
        "{locale.date(@listing.date, :weekday)}, {wording.hours(@listing)}"
      </p>
      <p class="detail"><Icon name={icons.map_pin}/>{@listing.room}</p>
    </div>
    <p class="blurb">{@listing.description}</p>
    <div class="foot">
      <Standing poster={poster}/>
      if poster.stage is :open { <SeatBar board={poster.board}/> }
      <div class="row">
        <span class="availability">{wording.availability(poster)}</span>
        <AudienceBadge audience={@listing.audience}/>
      </div>
    </div>
  </li>
}

// How the user's own party stands, if they have one.
view Standing(poster: Poster) {
  place = poster.board.mine() else return

  if place.absence is not none or not poster.stage.is_line_moving() {
    <p class="standing">{wording.ending(place)}</p>
  } else if place.position is some(position) {
    <p class="standing" class.saving={place.saved_seats is not none}>
      <strong>"Your party of {place.size} is {wording.ordinal(position)} in line"</strong>
      <span>
        "Passed {place.passes} of {poster.board.terms.pass_limit}"
        if place.saved_seats is some(saved) { " · {wording.seats_saved(saved, place.size)}" }
      </span>
    </p>
  } else {
    <p class="standing seated"><strong>"Your party of {place.size} is in"</strong></p>
  }
  if poster.stage.is_line_moving() {
    <small class="muted door-advice">{wording.door_advice(poster.board, place)}</small>
  }
}

pub view DateTile(date: time.Date) {
  <div class="date-tile" role="img" aria-label={locale.date(date, :long)}>
    <span>{locale.date(date, :short_month)}</span>
    <b>"{date.day}"</b>
  </div>
}

pub view AudienceBadge(audience: Audience) {
  <span class="badge">{wording.audience_label(audience)}</span>
}

// The words beside it say the same, so a screen reader skips it.
view SeatBar(board: Board) {
  <div class="seat-bar" aria-hidden="true">
    <span class="taken" style.flex-grow="{board.taken_seats()}"></span>
    <span class="saved" style.flex-grow="{board.saved_seats()}"></span>
    <span style.flex-grow="{board.free_seats()}"></span>
  </div>
}
