import ./chorus
import ./ear { all_but }
import ./examples { Sketches, ears_of, relay, roles_of, trial_of }
import ./trial { Role }

fn joined(voices: [Dog]) -> Clue { Clue { voices, did_join: true } }

fn quiet(voices: [Dog]) -> Clue { Clue { voices, did_join: false } }

fn relay_clues(letters: Str, dog: Dog) -> List<Clue> {
  clues_in(trial_of(letters), chorus.run(relay, trial_of(letters)), dog)
}

test "a dog that joins late shows what was enough, and what wasn't" {
  expect relay_clues("S...", 2) == [quiet([0]), joined([0, 1])]
}

test "a dog that never joins has ignored everyone who howled" {
  expect relay_clues("SIS.", 3) == [quiet([]), joined([0, 2])]
  expect relay_clues("S.I.", 3) == [quiet([0, 1])]
}

test "nothing is learned about a starter, or a dog that's indoors" {
  expect relay_clues("SI..", 0).is_empty() and relay_clues("SI..", 1).is_empty()
}

test "clues that others imply are left out" {
  clues = [quiet([1]), joined([1, 2, 3]), quiet([]), quiet([1, 3]), joined([2, 3]), quiet([3])]
  expect sharpest(clues) == [joined([2, 3]), quiet([1, 3])]
}

test "explanations run out as clues come in" {
  // Three single friends, and three pairs with two thresholds each.
  expect explanations([], [0, 1, 3], 2).size == 9
  expect explanations([joined([0, 1]), quiet([0]), quiet([1])], [0, 1, 3], 2) == [relay[2]]
}

test "the sharpest clues allow the same ears, and the true one" (
  sketches: Sketches,
  seeds: List<u16>,
) {
  ears = ears_of(sketches)
  var clues = clues_in(roles_of(sketches), chorus.run(ears, roles_of(sketches)), 0)
  for seed in seeds {
    trial = Trial {
      roles: List.filled_by(ears.size, dog => Role.all[((Int(seed) >> (2 * dog)) & 3) % 3]),
    }

    clues.append(clues_in(trial, chorus.run(ears, trial), 0))
  }

  left = explanations(sharpest(clues), all_but(0, ears.size), ears.size)
  expect left == explanations(clues, all_but(0, ears.size), ears.size)
  expect left.has(ears[0])
}
