import ../share/line { full_line, with_check_ins }

test "attendance is recorded by any check-in, or by last call" {
  expect of(full_line()) is none
  expect of(full_line().after_checking_in("ann").after_undoing_check_in("ann")) is none
  expect of(full_line().after_checking_in("cy")) == Turnout { attended: 0, no_shows: 0 }
  expect of(full_line().after_last_call()) == Turnout { attended: 0, no_shows: 6 }
}

test "a party that leaves early isn't counted as attended" {
  came = with_check_ins(full_line(), ["ann", "bo"]).after_last_call()
  expect of(came) == Turnout { attended: 6, no_shows: 0 }
  expect of(came.after_leaving("ann")) == Turnout { attended: 2, no_shows: 0 }
}

test "only seats count, and a latecomer is no longer a no-show" {
  came = with_check_ins(full_line(), ["bo", "cy"])
  expect of(came) == Turnout { attended: 2, no_shows: 0 }
  expect of(came.after_last_call()) == Turnout { attended: 2, no_shows: 4 }
  expect of(came.after_last_call().after_checking_in("ann")) == Turnout { attended: 6, no_shows: 0 }
}
