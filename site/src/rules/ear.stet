// What it takes to get one dog howling. The real yard and the player's map are both made of these.
import json { Json }

// A dog is known by its place in the yard, counting from 0.
pub type Dog = Size

pub fn all_dogs(size: Size) -> List<Dog> {
  claim every dog: Dog { result.has(dog) == (dog < size) }
  claim result.size == size and every at, dog in result { dog == at }

  List.filled_by(size, dog => dog)
}

pub fn all_but(dog: Dog, size: Size) -> List<Dog> {
  claim every other: Dog { result.has(other) == (other < size and other != dog) }

  all_dogs(size).filter(other => other != dog)
}

pub type Threshold = Int where it >= 1

// The friends are in order, so none counts twice, and two ears that mean the same are equal.
pub type Friends = List<Dog> where every i in 1..it.size { it[i - 1] < it[i] }

// The dog listens to `friends`, and joins once `threshold` of them have started.
pub data Ear { friends: Friends = [], threshold: Threshold = 1 }
pub Ear is Json

// A real dog has a friend, its friends are other dogs of the yard, and its threshold can be met.
pub spec fn is_possible(ear: Ear, dog: Dog, size: Int) -> Bool {
  ear.threshold <= ear.friends.size
    and every friend in ear.friends { friend < size and friend != dog }
}

pub spec fn is_playable(ears: [Ear]) -> Bool {
  every dog, ear in ears { is_possible(ear, dog, ears.size) }
}

// Whether this could be the ear of `dog` in a yard of `size` dogs. It may have no friends yet.
pub fn Ear.suits(self, dog: Dog, size: Size) -> Bool {
  claim result == (is_possible(self, dog, size) or (@friends.is_empty() and @threshold == 1))

  @friends.all(friend => friend < size and friend != dog) and @threshold <= max(@friends.size, 1)
}

// Whether enough of its friends are among these voices.
pub fn Ear.is_set_off_by(self, voices: [Dog]) -> Bool {
  claim result == (@friends.count(friend => voices.has(friend)) >= @threshold)

  // One hint can ask this 400,000 times, so it stops as soon as it knows.
  var wanted: Int = @threshold
  for friend in @friends {
    if voices.has(friend) { wanted -= 1 }
    if wanted == 0 { return true }
  }

  false
}

// Adds the friend, or takes it away. The threshold comes down if it could no longer be met.
pub fn Ear.toggle(edit self, friend: Dog) {
  claim every dog: Dog {
    @friends.has(dog) == (old @friends.has(dog) != (dog == friend))
  }

  claim @threshold
    == if old @threshold <= @friends.size { old @threshold } else { max(@friends.size, 1) }

  friends = if @friends.has(friend) {
    @friends.filter(other => other != friend)
  } else {
    (@friends + [friend]).sorted()
  }

  // allow(slow-guard): A dog has nine friends at most.
  self = Ear { friends, threshold: min(@threshold, max(friends.size, 1)) }
}
