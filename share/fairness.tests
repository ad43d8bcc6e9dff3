import ./seating { Terms }

type Patron = ann | bo | cy | di | ed | flo | gus
type SmallParty = Int where 1 <= it <= 5
type FewSeats = Int where 3 <= it <= 8
type FewPasses = Int where 0 <= it <= 3

// Most drawn steps would be refused if each said just one thing to try. So a patron who has no
// party joins, and one who has a party leaves or resizes it.
type Step =
  | join_or_leave(Patron, SmallParty)
  | join_or_resize(Patron, SmallParty)
  | set_terms(FewSeats, FewPasses)
  | set_largest(SmallParty?)

// Returns who acted, and the line afterward.
fn take_step(line: Line, step: Step) -> (Text, Line) {
  match step {
    :join_or_leave(who, size) | :join_or_resize(who, size) if line.party_of(who.name) is none =>
      (who.name, line.after_joining(who.name, size))
    :join_or_leave(who, _) => (who.name, line.after_leaving(who.name))
    :join_or_resize(who, size) => (who.name, line.after_resizing(who.name, size))
    :set_terms(seats, pass_limit) =>
      ("olga", line.with_terms(Terms { ..line.terms, seats, pass_limit }))
    :set_largest(largest_party) => ("olga", line.with_terms(Terms { ..line.terms, largest_party }))
  }
}

test "whatever people do, each change to the line is fair" (
  seats: FewSeats,
  pass_limit: FewPasses,
  steps: List<Step>,
) {
  var was = Line { terms: Terms { seats, pass_limit } }
  for step in steps {
    (user_id, now) = take_step(was, step) catch _ { continue }
    expect only_sets_own_size(was, now, user_id) and only_removes_own(was, now, user_id)
    expect keeps_places(was, now) and sends_growth_to_back(was, now)
    expect counts_every_pass(was, now) and keeps_promised_limit(was, now)
    expect never_rewinds_tickets(was, now) and only_passes_too_large(was, now)
    expect keeps_to_largest_party(was, now)
    if step is :set_largest(_) { expect now.parties == was.parties }
    if step is :set_terms(_, _) { expect keeps_everyone(was, now) }
    was = now
  }
}
