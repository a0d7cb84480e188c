fn ear_of(threshold: Threshold, friends: List<Dog>) -> Ear { Ear { friends, threshold } }

// The hint about dog 0, in a yard of six.
fn first_dogs(drawn: Ear, left: List<Ear>) -> Hint {
  about_map([drawn] + List.filled(5, Ear {}), List.filled(6, left), 0)
}

test "a missing friend comes first, then a mistaken one, then the threshold" {
  left = [ear_of(2, [2, 3, 4]), ear_of(2, [3, 4])]
  expect first_dogs(ear_of(1, [1, 5]), left) == :fact(0, :listens_to(3))
  expect first_dogs(ear_of(1, [1, 3, 5]), left) == :fact(0, :listens_to(4))
  expect first_dogs(ear_of(1, [1, 3, 4, 5]), left) == :fact(0, :ignores(1))
  expect first_dogs(ear_of(1, [2, 3, 4]), left) == :fact(0, :needs(2))
  expect first_dogs(ear_of(2, [2, 3, 4]), left) == :question(0, [2, 3], 1, 1)
}

test "a threshold isn't given until enough friends are drawn to set it" {
  left = [ear_of(2, [1, 2]), ear_of(2, [1, 3])]
  expect first_dogs(ear_of(1, [1]), left) == :question(0, [1, 2], 1, 1)
  expect first_dogs(ear_of(1, [1, 3]), left) == :fact(0, :needs(2))
}

test "the evenest split wins, then the smaller group, then the alphabetically first" {
  singles = [ear_of(1, [1]), ear_of(1, [2]), ear_of(1, [3]), ear_of(1, [4])]
  expect first_dogs(Ear {}, singles) == :question(0, [1, 2], 2, 2)
  expect first_dogs(Ear {}, singles[1..]) == :question(0, [2], 1, 2)
  expect first_dogs(Ear {}, [ear_of(2, [1, 2]), ear_of(1, [5])]) == :question(0, [5], 1, 1)
  expect first_dogs(Ear {}, [ear_of(2, [2, 3]), ear_of(2, [1, 5])]) == :question(0, [1, 5], 1, 1)
}

test "a settled dog passes the hint to the first that isn't, and not to the next" {
  truth = [ear_of(1, [1]), ear_of(1, [2]), ear_of(1, [3]), ear_of(1, [0])]
  left: List<List<Ear>> = truth.map(ear => [ear])
  map = [truth[0], Ear {}, truth[2], Ear {}]
  expect about_map(map, left, 2) == :fact(1, :listens_to(2))
  expect about_map(map, left, 3) == :fact(3, :listens_to(0))
  expect about_map(truth, left, 2) == :check_map
}

test "a dog that's drawn rightly by luck isn't settled" {
  expect first_dogs(ear_of(1, [1]), [ear_of(1, [1]), ear_of(1, [2])]) == :question(0, [1], 1, 1)
}

// Dogs 0 and 3 set each other off, as do 1 and 2. So it takes one starter from each pair.
const two_pairs = [ear_of(1, [3]), ear_of(1, [2]), ear_of(1, [1]), ear_of(1, [0])]

test "starters are added one at a time, from the set that's nearest the setup" {
  expect about_starters(two_pairs, 2, []) == :start(0, [0])
  expect about_starters(two_pairs, 2, [0]) == :start(1, [0, 1])
  expect about_starters(two_pairs, 2, [2]) == :start(0, [0, 2])
  expect about_starters(two_pairs, 2, [3]) == :start(1, [1, 3])
  expect about_starters(two_pairs, 2, [2, 3]) == :sound_siren([2, 3])
}

test "sirens that aren't in the set are cleared" {
  expect about_starters(two_pairs, 2, [1, 2]) == :start(0, [0, 1])
  expect about_starters(two_pairs, 2, [1, 2, 3]) == :sound_siren([1, 3])
}
