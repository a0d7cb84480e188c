import ./chorus

// A map can only be drawn, and found by trials, if every dog has a threshold that it can meet.
fn is_playable(puzzle: Puzzle) -> Bool {
  for dog, ear in puzzle.ears {
    if ear.friends.is_empty() or not ear.suits(dog, puzzle.size()) { return false }
  }

  chorus.run(puzzle.ears, puzzle.solution).voice_count() == puzzle.size()
}

test "the trail's yards are playable, and grow" {
  puzzles = Stop.all.map(stop => Yard.trail(stop).puzzle())
  expect puzzles.all(is_playable)
  expect puzzles.map(it => (it.size(), it.target()))
    == [(4, 1), (5, 1), (6, 2), (7, 2), (8, 2), (10, 3)]
}

test "wild yards are playable, and suit their pack" {
  (pack, seed) = (each(Pack.small, Pack.medium, Pack.large), each(0..12))
  puzzle = Yard.wild(pack, seed * 9090).puzzle()
  expect is_playable(puzzle) and puzzle.size() == pack.size
  expect puzzle.target() == pack.target
  expect puzzle.ears.all(ear => ear.friends.size <= pack.max_friends)
}

test "a link to a wild yard goes on giving the same yard" {
  expect Yard.wild(:small, 7).puzzle().ears == [
    needs(2, "BE"), needs(2, "AF"), needs(1, "E"), needs(1, "BC"), needs(1, "F"), needs(2, "DE"),
  ]
}

test "a yard's key reads back" (yard: Yard) { expect from_key(yard.key()) == yard }

test "a damaged key names no yard" {
  expect from_key(each("", "small", "small-", "small--1", "small-100000", "huge-1", "first_snow-1"))
    is none
}

test "the trail ends" {
  expect Yard.trail(:first_snow).next_stop() == :it_takes_two
  expect Yard.trail(:long_night).next_stop() is none and Yard.wild(:small, 1).next_stop() is none
}
