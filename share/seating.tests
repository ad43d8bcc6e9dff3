fn waiting(size: Seats, passes: Size = 0) -> Party {
  Party { ticket: 0, patron_id: "", size, passes }
}

fn seated(size: Seats, passes: Size = 0) -> Party {
  Party { ..waiting(size, passes: passes), is_seated: true }
}

fn filled(seats: Seats, pass_limit: PassLimit, take parties: List<Party>) -> List<Party> {
  fill_seats(edit parties, Terms { seats, pass_limit })
  parties
}

test "each person in a seated party takes a seat, and nobody who waits does" {
  expect taken_seats([seated(4), waiting(5), seated(2, passes: 1), waiting(1)]) == 6
  expect taken_seats([]) == 0
}

test "parties that fit are seated in order, and nobody is passed" {
  expect filled(5, 2, [waiting(3), waiting(2), waiting(1)]) == [seated(3), seated(2), waiting(1)]
  expect filled(5, 2, []).is_empty()
}

test "a party that just fits isn't passed by a smaller one" {
  expect filled(4, 1, [waiting(4), waiting(2)]) == [seated(4), waiting(2)]
}

test "a smaller party passes everyone who waits ahead of it" {
  expect filled(6, 2, [seated(4), waiting(5), waiting(3), waiting(2), waiting(1)])
    == [seated(4), waiting(5, passes: 1), waiting(3, passes: 1), seated(2), waiting(1)]
}

test "passing stops at the limit, even when several parties fit at once" {
  expect filled(6, 2, [seated(2), waiting(5), waiting(1), waiting(1), waiting(1)])
    == [seated(2), waiting(5, passes: 2), seated(1), seated(1), waiting(1)]
}

test "with a limit of 0, nobody passes" {
  expect filled(6, 0, [seated(2), waiting(5), waiting(1)]) == [seated(2), waiting(5), waiting(1)]
}

test "once the party at the limit is seated, the line moves again" {
  expect filled(6, 2, [waiting(5, passes: 2), waiting(1)]) == [seated(5, passes: 2), seated(1)]
}

test "a party at the limit doesn't hold back those who are ahead of it" {
  expect filled(6, 1, [seated(3), waiting(2), waiting(5, passes: 1), waiting(1)])
    == [seated(3), seated(2), waiting(5, passes: 1), waiting(1)]
}

// A librarian with a paper list, who starts again from the top after seating anyone.
fn fill_by_hand(edit parties: List<Party>, seats: Int, pass_limit: Int) {
  var empty = seats - parties.filter(it => it.is_seated).sum(it => it.size)
  var position = 0, skipped = List<Int>()
  while position < parties.size {
    party = copy parties[position]
    if party.is_seated {
      position += 1
    } else if party.size <= empty {
      empty -= party.size
      parties[position].is_seated = true
      for passed in skipped { parties[passed].passes += 1 }
      skipped.clear()
      position = 0
    } else if party.passes >= pass_limit {
      return
    } else {
      skipped.push(position)
      position += 1
    }
  }
}

type SmallParty = Int where 1 <= it <= 6
type FewPasses = Int where 0 <= it <= 3
type SpareSeats = Int where 1 <= it <= 10

test "filling seats matches doing it by hand" (
  drawn: List<(SmallParty, FewPasses, Bool)>,
  spare_seats: SpareSeats,
  pass_limit: FewPasses,
) {
  var parties =
    drawn.map(((size, passes, is_seated)) => Party { ..waiting(size, passes: passes), is_seated })
  seats = min(taken_seats(parties) + spare_seats, 500)
  answer = filled(seats, pass_limit, parties)
  fill_by_hand(edit parties, seats, pass_limit)
  expect answer == parties
}
