// Phrases that several screens use.
import ../../src/workshop { Audience }

pub table audience_label(audience: Audience) -> Str {
  :all_ages => "All ages"
  :children => "Children"
  :teens    => "Teens"
  :adults   => "Adults"
}

pub fn times(count: Int) -> Text {
  match count {
    1 => "once"
    2 => "twice"
    else => "{count} times"
  }
}

// What a workshop's pass limit means to those who wait.
pub fn promise(pass_limit: Int) -> Text {
  if pass_limit == 0 {
    return "Nobody is passed. Seats are saved for whoever is first in line."
  }

  "A waiting party is passed at most {times(pass_limit)}. After that, seats are saved for it."
}
