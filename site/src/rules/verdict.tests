import ./examples { relay, trial_of }

fn relay_with(dog: Dog, ear: Ear) -> List<Ear> {
  var map = copy relay
  map[dog] = ear
  map
}

test "only the true map is correct" {
  expect judge(relay, relay, []) == :correct
  expect judge(relay, relay_with(1, Ear {}), []) == :unfinished(1)
}

test "a map that a trial has disproved is sent back to that trial" {
  too_eager = relay_with(2, Ear { friends: [0, 1], threshold: 1 })
  heard = [trial_of("SS.."), trial_of("S...")]
  expect judge(relay, too_eager, heard) == :contradicted(2, trial_of("S..."))
}

test "a wrong map that fits the trials is shown a new one" {
  lacks_a_friend = relay_with(2, Ear { friends: [1] })
  expect judge(relay, lacks_a_friend, [trial_of("S...")]) == :surprised(2, trial_of("IS.I"))
}

test "a dog with more friends than any real one is sent back, and one with as many isn't" {
  expect judge(relay, relay_with(0, Ear { friends: [1, 2, 3] }), []) == :overdrawn(0)
  expect judge(relay, relay_with(0, Ear { friends: [2, 3] }), []) is :surprised(0, _)
}

// So every yard can be worked out by trials alone.
test "in a yard of six, a trial tells any two different ears apart" {
  possible = clues.explanations([], [1, 2, 3, 4, 5], 5)
  others = List.filled(5, Ear { friends: [0] })
  expect possible.size == 80
  for real in possible {
    for drawn in possible {
      if real == drawn { continue }
      (ears, map) = ([real] + others, [drawn] + others)
      trial = telling_trial(ears, map, 0)
      expect chorus.run(ears, trial).entries[0] != chorus.run(map, trial).entries[0]
    }
  }
}
