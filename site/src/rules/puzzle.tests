import ./examples { Sketches, ears_of, relay, trial_of }

test "one starter is the target where a howl runs all the way round" {
  puzzle = Puzzle(relay)
  expect puzzle.target() == 1 and puzzle.solution == trial_of("S...")
}

test "two pairs that ignore each other need a starter each" {
  puzzle =
    Puzzle([Ear { friends: [1] }, Ear { friends: [0] }, Ear { friends: [3] }, Ear { friends: [2] }])
  expect puzzle.target() == 2
}

test "dogs with no friends all need a siren" {
  expect Puzzle([Ear {}, Ear {}, Ear {}]).solution == trial_of("SSS")
}

test "the target is the size of the smallest set that works" (sketches: Sketches) {
  ears = ears_of(sketches)
  var fewest = ears.size
  for bits in 0..(1 << ears.size) {
    roles = List.filled_by(ears.size, dog => if (bits >> dog) & 1 == 1 {
      Role.siren
    } else {
      Role.listening
    })

    trial = Trial { roles }
    if chorus.run(ears, trial).voice_count() == ears.size {
      fewest = min(fewest, trial.dogs_with(:siren).size)
    }
  }

  expect Puzzle(ears).target() == fewest
}
