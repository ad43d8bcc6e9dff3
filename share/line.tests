import ./seating { PassLimit }

// Six seats. Ann's 4 and Bo's 2 have them, and Cy's 5 and Di's 2 are waiting.
pub fn full_line(pass_limit: PassLimit = 1) -> Line {
  Line { terms: Terms { seats: 6, pass_limit } }
    .after_joining("ann", 4)
    .after_joining("bo", 2)
    .after_joining("cy", 5)
    .after_joining("di", 2)
}

// The seated come before the bar and the waiting after it, with a star for each pass.
// The absent aren't drawn.
fn drawn(line: Line) -> Text {
  seated = line.parties.filter(it => it.is_seated).map(drawn_party)
  waiting = line.parties.filter(it => it.is_waiting()).map(drawn_party)
  Text("{seated.join(" ")} | {waiting.join(" ")}".trim())
}

fn drawn_party(party: Party) -> Text { "{party.patron_id}{party.size}{"*".repeat(party.passes)}" }

test "a large party is passed up to the limit, and then seats are saved until it fits" {
  var line = full_line()
  expect drawn(line) == "ann4 bo2 | cy5 di2"
  line = line.after_leaving("bo")
  expect drawn(line) == "ann4 di2 | cy5*"
  line = line.after_leaving("ann").after_joining("ed", 1)
  expect drawn(line) == "di2 | cy5* ed1"
  line = line.after_resizing("di", 1)
  expect drawn(line) == "cy5* di1 | ed1"
}

test "a newcomer who takes an empty seat passes those who wait" {
  line = full_line().after_resizing("bo", 1).after_joining("ed", 1)
  expect drawn(line) == "ann4 bo1 ed1 | cy5* di2*"
}

test "saved seats are released if their party leaves or grows" {
  saving = full_line(pass_limit: 0).after_leaving("bo")
  expect drawn(saving) == "ann4 | cy5 di2"
  expect drawn(saving.after_leaving("cy")) == "ann4 di2 |"
  expect drawn(saving.after_resizing("cy", 6)) == "ann4 di2 | cy6"
}

test "a party that shrinks or stays the same keeps its place" {
  expect drawn(full_line().after_resizing("cy", 3)) == "ann4 bo2 | cy3 di2"
  expect full_line().after_resizing("cy", 5) == full_line()
}

test "a seated party that grows gives up its seats" {
  expect drawn(full_line().after_resizing("bo", 3)) == "ann4 di2 | cy5* bo3"
}

test "a party that grows is seated again if nobody is in the way" {
  line =
    Line { terms: Terms { seats: 6, pass_limit: 1 } }.after_joining("ann", 2).after_joining("bo", 1)
  expect drawn(line.after_resizing("ann", 5)) == "bo1 ann5 |"
}

test "a party that grows keeps its passes, and can't be passed again" {
  line = full_line().after_leaving("bo").after_resizing("cy", 6).after_leaving("di")
  expect drawn(line.after_joining("ed", 1)) == "ann4 | cy6* ed1"
}

test "the last ticket isn't given out again after its party leaves" {
  line = full_line().after_leaving("di")
  expect line.after_joining(each("di", "ed"), 2).parties.last()?.ticket == 5
  expect line.after_resizing("cy", 6).parties.last()?.ticket == 5
}

test "a party is newly seated if it was waiting, is new, or has grown into seats" {
  line = full_line()
  expect line.seated_since(line).is_empty()
  expect line.after_leaving("bo").seated_since(line).map(it => it.ticket) == [4]
  expect line.after_resizing("ann", 3).seated_since(line).is_empty()

  roomy = line.with_terms(Terms { seats: 20, pass_limit: 1 })
  expect roomy.after_joining("ed", 1).seated_since(roomy).map(it => it.ticket) == [5]
  expect roomy.after_resizing("ann", 5).seated_since(roomy).map(it => it.ticket) == [5]
}

test "mistakes are refused" {
  line = full_line()
  expect line.after_joining("di", 1) fails Refusal.already_signed_up
  expect line.after_joining("ed", 7) fails Refusal.larger_than_workshop(6)
  expect line.after_resizing("di", 7) fails Refusal.larger_than_workshop(6)
  expect line.after_resizing("ed", 1) fails Refusal.not_signed_up
  expect line.after_leaving("ed") fails Refusal.not_signed_up
}

test "a party that's too large is told the smaller of the seats and the largest party" {
  capped = full_line().with_terms(Terms { ..full_line().terms, largest_party: 3 })
  expect capped.after_joining("ed", each(4, 7)) fails Refusal.larger_than_allowed(3)
  roomy = full_line().with_terms(Terms { ..full_line().terms, largest_party: 8 })
  expect roomy.after_resizing("di", each(7, 9)) fails Refusal.larger_than_workshop(6)
}

test "added seats go to the line like any others" {
  expect drawn(full_line().with_terms(Terms { seats: 8, pass_limit: 1 })) == "ann4 bo2 di2 | cy5*"
  expect drawn(full_line().with_terms(Terms { seats: 11, pass_limit: 1 })) == "ann4 bo2 cy5 | di2"
}

test "new terms can't break a promise" {
  passed = full_line().after_leaving("bo").after_leaving("di")
  expect passed.with_terms(Terms { seats: 3, pass_limit: 1 }) fails Refusal.seats_are_taken(4)
  expect passed.with_terms(Terms { seats: 4, pass_limit: 1 }) fails Refusal.waiting_party_needs(5)
  expect passed.with_terms(Terms { seats: 6, pass_limit: 0 }) fails Refusal.already_passed(1)
  expect passed.with_terms(Terms { seats: 6, pass_limit: 2 }) fails Refusal.limit_is_promised(1)
  expect drawn(passed.with_terms(Terms { seats: 5, pass_limit: 1 })) == "ann4 | cy5*"
  expect drawn(passed.after_leaving("cy").with_terms(Terms { seats: 4, pass_limit: 9 })) == "ann4 |"
}

pub fn with_check_ins(take line: Line, patron_ids: [Str]) -> Line {
  for patron_id in patron_ids { line = line.after_checking_in(patron_id) }
  line
}

test "last call gives the absent's seats to the line, and the absent aren't passed" {
  line = with_check_ins(full_line(), ["ann", "di"]).after_last_call()
  expect drawn(line) == "ann4 di2 |"
  expect line.parties.map(it => (it.attendance, it.passes))
    == [(:checked_in, 0), (:absent(:lost_seats), 0), (:absent(:lost_place), 0), (:checked_in, 0)]
  expect drawn(with_check_ins(full_line(), ["ann", "cy", "di"]).after_last_call())
    == "ann4 di2 | cy5*"
  expect drawn(full_line().after_last_call()) == "|"
}

test "seats that were saved for an absent party are released, and it's never seated" {
  saving = full_line(pass_limit: 0).after_leaving("bo")
  line = with_check_ins(saving, ["ann", "di"]).after_last_call()
  expect drawn(line) == "ann4 di2 |"
  expect drawn(line.after_leaving("ann").after_leaving("di")) == "|"
}

test "last call is made once, and ends undoing" {
  line = with_check_ins(full_line(), ["ann"]).after_last_call()
  expect line.after_last_call() fails Refusal.had_last_call
  expect line.after_undoing_check_in(each("ann", "bo")) fails Refusal.had_last_call
  expect line.after_resizing("bo", each(1, 3)) fails Refusal.is_absent
}

test "a latecomer goes to the back with its passes, and nobody gives seats back" {
  called = with_check_ins(full_line().after_leaving("bo"), ["di"]).after_last_call()
  line = called.after_checking_in("cy")
  expect drawn(line) == "di2 | cy5*" and line.parties.last()?.ticket == 5
  expect drawn(line.after_checking_in("ann")) == "di2 | cy5* ann4"
  expect drawn(called.after_checking_in("ann").after_checking_in("cy")) == "di2 ann4 | cy5*"
}

fn all_checked_in(line: Line) -> Line {
  with_check_ins(line, line.parties.map(it => it.patron_id[..]))
}

test "chairs make up what a party is short of, counting the seats that are saved for it" {
  (was, seats, after) = each(
    (full_line(), 11, "ann4 bo2 cy5 | di2"),
    (full_line().after_resizing("bo", 1), 10, "ann4 bo1 cy5 | di2"),
    (full_line(pass_limit: 0).after_leaving("bo"), 9, "ann4 cy5 | di2"),
  )
  line = all_checked_in(was).after_adding_chairs("cy")
  expect line.terms.seats == seats and drawn(line) == after
}

test "chairs take a party past a larger one, and the pass is counted" {
  line = with_check_ins(full_line(), ["di"]).after_adding_chairs("di")
  expect line.terms.seats == 8 and drawn(line) == "ann4 bo2 di2 | cy5*"
}

test "chairs take nobody past a party that's at the limit, even if there's room already" {
  was = each(full_line(pass_limit: 0), full_line(pass_limit: 0).after_leaving("bo"))
  expect all_checked_in(was).after_adding_chairs("di") fails Refusal.behind_party_at_limit(3)
}

test "chairs take nobody past a party that's no larger, unless it's absent" {
  was = with_check_ins(full_line().after_joining("ed", each(2, 3)), ["ann", "bo", "cy", "ed"])
  expect was.after_adding_chairs("ed") fails Refusal.behind_party_that_fits(4)
  expect was.after_last_call().after_adding_chairs("ed").parties.map(it => it.passes)
    == [0, 0, 1, 0, 0]
}
