// What it takes to get one dog howling. The real yard and the player's map are both made of these.
import json { Json }

// A dog is known by its place in the yard, counting from 0.
pub type Dog = Size

pub fn all_dogs(size: Size) -> List<Dog> { List.filled_by(size, dog => dog) }

pub fn all_but(dog: Dog, size: Size) -> List<Dog> { all_dogs(size).filter(other => other != dog) }

pub type Threshold = Int where it >= 1

// The friends are in order, so none counts twice, and two ears that mean the same are equal.
pub type Friends = List<Dog> where every i in 1..it.size { it[i - 1] < it[i] }

// The dog listens to `friends`, and joins once `threshold` of them have started.
pub data Ear { friends: Friends = [], threshold: Threshold = 1 }
pub Ear is Json

// Whether this could be the ear of `dog` in a yard of `size` dogs. It may have no friends yet.
pub fn Ear.suits(self, dog: Dog, size: Size) -> Bool {
  @friends.all(friend => friend < size and friend != dog) and @threshold <= max(@friends.size, 1)
}

// Adds the friend, or takes it away. The threshold comes down if it could no longer be met.
pub fn Ear.toggle(edit self, friend: Dog) {
  friends = if @friends.has(friend) {
    @friends.filter(other => other != friend)
  } else {
    (@friends + [friend]).sorted()
  }

  // allow(slow-guard): A dog has nine friends at most.
  self = Ear { friends, threshold: min(@threshold, max(friends.size, 1)) }
}
