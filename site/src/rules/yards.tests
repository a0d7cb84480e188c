import codec
import sha256
import ../huskies { initial }
import ./chorus

// A map can only be drawn, and found by trials, if every dog has a threshold that it can meet.
fn can_be_played(puzzle: Puzzle) -> Bool {
  for dog, ear in puzzle.ears {
    if ear.friends.is_empty() or not ear.suits(dog, puzzle.size()) { return false }
  }

  chorus.run(puzzle.ears, puzzle.solution).voice_count() == puzzle.size()
}

test "the trail's yards are playable, and grow" {
  puzzles = Stop.all.map(stop => Yard.trail(stop).puzzle())
  expect puzzles.all(can_be_played)
  expect puzzles.map(it => (it.size(), it.target()))
    == [(4, 1), (5, 1), (6, 2), (7, 2), (8, 2), (10, 3)]
}

test "wild yards are playable, and suit their pack" {
  (pack, seed) = (each(Pack.small, Pack.medium, Pack.large), each(0..12))
  puzzle = Yard.wild(pack, seed * 9090).puzzle()
  expect can_be_played(puzzle) and puzzle.size() == pack.size
  expect puzzle.target() == pack.target
  expect puzzle.ears.all(ear => ear.friends.size <= pack.max_friends)
}

// Links and saved work name a yard by its key alone. So if one of the tests that pin a yard fails,
// don't paste in the new answer. Put the yard back, and give the new one a key of its own.
//
// This gives each dog's threshold and then its friends' initials, such as "2BE".
fn spelling(key: Str) -> Text {
  yard = from_key(key) else panic("no yard has this key")
  expect yard.key() == key
  yard.puzzle().ears.map(ear => "{ear.threshold}{ear.friends.map(initial).join("")}").join(" ")
}

test spelling {
  "first_snow"   => "1C 1A 1D 1C"
  "it_takes_two" => "1D 2AE 2BD 2BC 1AC"
  "two_sleds"    => "1CE 2DF 2AE 2CF 2AF 1BD"
  "the_gossip"   => "1G 2AG 1BG 3AEF 2DF 3BDE 2EF"
  "old_hands"    => "3EFG 3ACH 2BD 3BEF 2CGH 2CG 1F 1ACG"
  "long_night"   => "3DGH 2CFG 2ABD 4EHIJ 1B 2HI 4AEHI 1B 3BCDG 4CDEF"
  "small-7"      => "2BE 2AF 1E 1BC 1F 2DE"
  "medium-7"     => "2BG 3CGH 2DGH 3BCH 2AG 2EG 1AB 2CE"
  "large-7"      => "2DHJ 3AGJ 4ABDG 2GI 1CDHJ 3ACIJ 3ABD 1I 4ADFJ 4ACDE"
}

// A change to how drafts are chosen, or to how a tie is broken, may leave any one seed as it was.
// These 42 seeds run from the first to the last.
fn fingerprint(pack: Str) -> Text {
  yards = List.filled_by(42, n => spelling("{pack}-{n * 2439}"))
  codec.hex(sha256.sha256(yards.join("\n"))[..8])
}

test fingerprint {
  "small"  => "0e378c47dc5f087d"
  "medium" => "87fe3f7aab3c7494"
  "large"  => "8b093f44a81abd70"
}

test "a yard's key reads back" (yard: Yard) { expect from_key(yard.key()) == yard }

test "a damaged key names no yard" {
  expect from_key(each("", "small", "small-", "small--1", "small-100000", "huge-1", "first_snow-1"))
    is none
}

test "the trail ends" {
  expect Yard.trail(:first_snow).next_stop() == :it_takes_two
  expect Yard.trail(:long_night).next_stop() is none and Yard.wild(:small, 1).next_stop() is none
}
