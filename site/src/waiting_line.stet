// The parties that are waiting, from the front to the back.
import ../../share/board { Board, Place }
import ./wording

pub view WaitingLine(board: Board) {
  if board.waiting().is_empty() {
    <p class="muted">"Nobody is waiting."</p>
  } else {
    <ol class="line">
      for place in board.waiting() {
        <WaitingParty
          place={place}
          pass_limit={board.terms.pass_limit}
          is_mine={board.my_ticket == place.ticket}
        />
      }
    </ol>
  }
}

view WaitingParty(place: Place, pass_limit: Int, is_mine: Bool) {
  position = place.position else return

  <li class.mine={is_mine}>
    <b class="position">{wording.ordinal(position)}</b>
    <div class="who">
      <strong>
        if is_mine { "Your party of {place.size}" } else { "Party of {place.size}" }
      </strong>
      <small class="muted">"Ticket {place.ticket}"</small>
    </div>
    if place.saved_seats is some(saved) {
      <span class="saving">{wording.seats_saved(saved, place.size)}</span>
    }
    if pass_limit > 0 {
      <PassCount passes={place.passes} pass_limit={pass_limit}/>
    }
  </li>
}

view PassCount(passes: Int, pass_limit: Int) {
  <div class="passes">
    <span class="pips" aria-hidden="true">
      for pass in 0..pass_limit key pass { <span class="pip" class.used={pass < passes}></span> }
    </span>
    <small class="muted">"Passed {passes} of {pass_limit}"</small>
  </div>
}
