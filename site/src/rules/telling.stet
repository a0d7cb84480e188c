// Why any two different ears can be told apart, so that every yard can be worked out by trials
// alone. This is proved, and none of it is ever run.
import ./ear { Dog, Ear, Friends }

// The claims' own word for `Ear.is_set_off_by`. It's kept apart, so that a slip there can't change
// it.
pub spec fn joins(ear: Ear, group: [Dog]) -> Bool {
  ear.friends.count(friend => group.has(friend)) >= ear.threshold
}

// A group whose howling sets off just one of these two ears.
pub spec fn telling_group(one: Ear, other: Ear) -> [Dog] {
  require one != other
    and one.threshold <= one.friends.size
    and other.threshold <= other.friends.size
  claim joins(one, result) != joins(other, result)
  claim every i in 1..result.size { result[i - 1] < result[i] }
  claim every dog in result { one.friends.has(dog) or other.friends.has(dog) }

  if one.friends.first_where(friend => not other.friends.has(friend)) is some(friend) {
    return hinging_on(friend, one, other)
  }

  if other.friends.first_where(friend => not one.friends.has(friend)) is some(friend) {
    return hinging_on(friend, other, one)
  }

  // They have the same friends, and the lower threshold is enough for just one of them.
  proof same_members_sorted(one.friends, other.friends, (a, b) => a < b)
  group = one.friends[..min(one.threshold, other.threshold)]
  proof counts_itself(one.friends, group)
  group
}

// Take just enough friends for `one`, including a friend that `other` doesn't listen to. Without
// that friend `one` stays quiet, and `other` does whatever it did before. So they differ on one of
// the two groups.
spec fn hinging_on(friend: Dog, one: Ear, other: Ear) -> [Dog] {
  require one.friends.has(friend)
    and not other.friends.has(friend)
    and one.threshold <= one.friends.size
  claim joins(one, result) != joins(other, result)
  claim every i in 1..result.size { result[i - 1] < result[i] }
  claim every dog in result { one.friends.has(dog) }

  at = one.friends.find(friend) else 0
  from = min(at, one.friends.size - one.threshold)
  enough = one.friends[from..from + one.threshold]
  too_few = enough.filter(dog => dog != friend)
  proof counts_itself(one.friends, enough)
  proof counts_itself(one.friends, too_few)
  prove too_few.size < enough.size
  proof count_same(other.friends, dog => enough.has(dog), dog => too_few.has(dog))
  if joins(other, enough) { too_few } else { enough }
}

proof fn counts_itself(friends: Friends, group: [Dog]) {
  require every i in 1..group.size { group[i - 1] < group[i] }
  require every dog in group { friends.has(dog) }
  claim friends.count(friend => group.has(friend)) == group.size

  same_members_sorted(friends.filter(friend => group.has(friend)), group, (a, b) => a < b)
}
