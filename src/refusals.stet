// Puts a line's refusals into words.
import calls { CallError }
import ../share/line { Line, Refusal }

// Returns the line that a change gives, or fails with the reason that the page shows.
pub fn explained(change: fn() -> Line fails Refusal) -> Line {
  change() catch refusal { fail explain(refusal) }
}

pub fn explain(refusal: Refusal) -> CallError {
  calls.invalid(match refusal {
    :already_signed_up => "You've already signed up for this workshop."
    :not_signed_up => "That party is no longer signed up."
    :larger_than_workshop(seats) => "This workshop has only {seats.with_noun("seat", "seats")}, so a party can't be larger than that."
    :larger_than_allowed(largest_party) =>
      "This workshop only takes parties of up to {largest_party}."
    :seats_are_taken(taken) => "{taken} seats are already taken, so there can't be fewer."
    :waiting_party_needs(seats) =>
      "A party of {seats} is waiting, so there have to be at least {seats} seats."
    :limit_is_promised(pass_limit) => "The parties in line were promised a limit of {pass_limit}. It can't go up while anyone is waiting."
    :already_passed(passes) => "A party has already been passed {passes.with_noun("time", "times")}, so the limit can't be lower."
    :is_absent => "Your party was absent at last call. Please check in at the door first."
    :is_walk_in => "A walk-in's size can't be changed."
    :had_last_call => "Last call has already been made."
    :already_seated => "That party already has its seats."
    :not_checked_in => "That party has to be checked in first."
    :behind_party_at_limit(ticket) =>
      "Ticket {ticket} is ahead in line and is at the pass limit, so it has to be seated first."
    :behind_party_that_fits(ticket) =>
      "Ticket {ticket} is ahead in line and would fit in those seats, so it has to be seated first."
    :too_many_seats(seats) =>
      "That would make {seats} seats, and a workshop can't have more than 500."
  })
}
