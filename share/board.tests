import ./line { full_line }

fn seat_counts(board: Board) -> (Int, Int, Int) {
  (board.taken_seats(), board.saved_seats(), board.free_seats())
}

test "positions count only the parties that wait" {
  board = Board(full_line().after_joining("ed", 3).after_leaving("bo"), "ed")
  expect board.places.map(it => it.position) == [none, some(1), none, some(2)]
  expect board.mine() == Place { ticket: 5, size: 3, passes: 0, position: 2, saved_seats: none }
  expect Board(full_line(), none).mine() is none
}

test "empty seats are free until someone is at the limit, and are then saved for the first" {
  expect seat_counts(Board(full_line().after_resizing("bo", 1), none)) == (5, 0, 1)
  strict = Board(full_line(pass_limit: 0).after_resizing("bo", 1), none)
  expect seat_counts(strict) == (5, 1, 0)
  expect strict.waiting().map(it => it.saved_seats) == [some(1), none]
}

test "a newcomer is seated just when the board shows enough free seats" {
  line = full_line(pass_limit: each(0..3)).after_resizing("ann", each(1..=4))
  size = each(1..=6)
  is_seated = line.after_joining("ed", size).party_of("ed")?.is_seated
  expect is_seated == (size <= Board(line, none).free_seats())
}
