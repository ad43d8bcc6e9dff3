// Draws every seat in the room, with each party's seats together.
import icons { Icon }
import ../../share/board { Board }

pub view SeatMap(board: Board) {
  // The legend has the same figures, so a screen reader skips the drawing.
  <div class="seat-map" class.large={board.terms.seats > 40} aria-hidden="true">
    for place in board.seated() {
      <span class="group taken" class.mine={board.my_ticket == place.ticket}>
        for seat in 0..place.size key seat { <Icon name={icons.user_round} class="seat"/> }
      </span>
    }
    if board.saved_seats() > 0 {
      <span class="group saved">
        for seat in 0..board.saved_seats() key seat { <Icon name={icons.armchair} class="seat"/> }
      </span>
    }
    for seat in 0..board.free_seats() key seat {
      <span class="group free"><Icon name={icons.armchair} class="seat"/></span>
    }
  </div>
  <ul class="legend">
    <li><span class="swatch taken"></span>"{board.taken_seats()} taken"</li>
    <li><span class="swatch saved"></span>"{board.saved_seats()} saved"</li>
    <li><span class="swatch free"></span>"{board.free_seats()} free"</li>
    if board.mine() is some(place) and place.is_seated() {
      <li class="end"><span class="swatch mine"></span>"Your party"</li>
    }
  </ul>
}
