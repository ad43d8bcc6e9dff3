// Phrases that several screens use.
import locale
import ../../src/catalog { Poster }
import ../../src/workshop { Audience, Listing }
import ../../share/board { Board, Place }

pub table audience_label(audience: Audience) -> Str {
  :all_ages => "All ages"
  :children => "Children"
  :teens    => "Teens"
  :adults   => "Adults"
}

pub fn times(count: Int) -> Text {
  match count {
    1 => "once"
    2 => "twice"
    else => "{count} times"
  }
}

// What a workshop's pass limit means to those who wait.
pub fn promise(pass_limit: Int) -> Text {
  if pass_limit == 0 {
    return "Nobody is passed. Seats are saved for whoever is first in line."
  }

  "A waiting party is passed at most {times(pass_limit)}. After that, seats are saved for it."
}

pub fn seats(count: Int) -> Text { count.with_noun("seat", "seats") }
pub fn parties(count: Int) -> Text { count.with_noun("party", "parties") }

pub fn hours(listing: Listing) -> Text {
  "{locale.time(listing.start_time)} – {locale.time(listing.end_time)}"
}

pub fn availability(poster: Poster) -> Text {
  (free, waiting) = (poster.board.free_seats(), poster.board.waiting().size)
  room: Text = if free == 0 { "Full" } else { "{seats(free)} free" }
  match poster.stage {
    :canceled => "Canceled"
    :started => "Started"
    :ended => "Closed"
    :open if waiting == 0 => room
    :open => "{room} · {parties(waiting)} waiting"
  }
}

pub fn seats_saved(saved: Int, needed: Int) -> Text { "{saved} of {seats(needed)} saved" }

// What a party has to do on the day.
pub fn door_advice(board: Board, place: Place) -> Str {
  if board.am_checked_in { return "You're checked in." }
  if place.absence is not none {
    "If you get here before the end, check in at the door to join the back of the line."
  } else if place.is_seated() {
    "Check in at the door by the start, or you may lose your seats."
  } else {
    "You may come and stand by for seats. Check in at the door by the start, or you may lose your place."
  }
}

// What the door says of a party that has just joined the back of the line.
pub fn arrival(name: Str, place: Place) -> Text {
  "{name}'s party is {if place.position is some(position) { "{ordinal(position)} in line" } else { "seated" }}."
}

// How a party stood when its workshop ended or was canceled, or once it's absent.
pub fn ending(place: Place) -> Text {
  if place.absence is not none { return "Your party of {place.size} was absent" }
  "Your party of {place.size} {if place.is_seated() { "was in" } else { "was still waiting" }}"
}

pub fn ordinal(number: Int) -> Text { "{number}{ordinal_suffix(number % 100, number % 10)}" }

table ordinal_suffix(last_two_digits: Int, last_digit: Int) -> Str {
  11..=13 | _ => "th"
  _       | 1 => "st"
  _       | 2 => "nd"
  _       | 3 => "rd"
  _       | _ => "th"
}

expect [1, 2, 3, 4, 11, 13, 21, 112].map(ordinal).join(" ")
  == "1st 2nd 3rd 4th 11th 13th 21st 112th"
