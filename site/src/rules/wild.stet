// Makes up a yard from a seed. People share seeds in links and save their work under them, so a
// change to what a seed gives needs a new name in yards.stet.
import random
import ./chorus
import ./ear { Dog, Ear, all_but, all_dogs, is_playable, is_possible }
import ./puzzle { Puzzle }

pub table Pack | size: Size | max_friends: Size | target: Size {
  small        | 6          | 2                 | 2
  medium       | 8          | 3                 | 2
  large        | 10         | 4                 | 3
}

const drafts = 10

// Any yard at all can be solved, so this only has to choose an interesting one. Of a few whose
// target suits the pack, it takes the one whose chorus is slowest to build.
pub fn invent(pack: Pack, seed: Int) -> Puzzle {
  claim is_playable(result.ears) and result.size() == pack.size and result.target() == pack.target
  claim every ear in result.ears { ear.friends.size <= pack.max_friends }

  var rng = random.new(seed)
  var suitable = List<Puzzle>()
  while suitable.size < drafts {
    puzzle = draft(pack, edit rng)
    if puzzle.target() == pack.target { suitable.push(puzzle) }
  }

  suitable.max_by(it => chorus.run(it.ears, it.solution).last_beat()) else panic("no drafts")
}

fn draft(pack: Pack, edit rng: random.Rng) -> Puzzle {
  claim is_playable(result.ears) and result.size() == pack.size
  claim every ear in result.ears { ear.friends.size <= pack.max_friends }

  var ears = List<Ear>()
  for dog in all_dogs(pack.size) { ears.push(random_ear(dog, pack, edit rng)) }
  Puzzle(ears)
}

// The larger of two rolls favors sociable dogs, whose ears are more fun to work out.
fn random_ear(dog: Dog, pack: Pack, edit rng: random.Rng) -> Ear {
  claim is_possible(result, dog, pack.size) and result.friends.size <= pack.max_friends

  friend_count = 1 + max(rng.below(pack.max_friends), rng.below(pack.max_friends))
  threshold = 1 + rng.below(friend_count)

  // allow(slow-guard): There are four friends at most.
  Ear { friends: rng.sample(all_but(dog, pack.size), friend_count).sorted(), threshold }
}
