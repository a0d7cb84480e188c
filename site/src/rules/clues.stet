// What the trials say about one dog. All of it comes from what the player has heard.
import ./chorus { Chorus, friends_heard, obeys_rule }
import ./ear { Dog, Ear, Friends }
import ./trial { Trial }

// While just these dogs were howling, the dog either joined on the next beat or stayed quiet.
pub data Clue { voices: List<Dog>, did_join: Bool }

pub fn fits(ear: Ear, clue: Clue) -> Bool { ear.is_set_off_by(clue.voices) == clue.did_join }

// Whether a dog with this ear would have done just what `dog` did, on every beat of the chorus. It
// doesn't mention clues, so that they can be held against it.
pub spec fn explains(ear: Ear, dog: Dog, trial: Trial, chorus: Chorus) -> Bool {
  dog < trial.roles.size
    and dog < chorus.entries.size
    and if trial.roles[dog] == :listening {
      every beat: Int {
        (chorus.entries[dog] is some(joined) and joined <= beat + 1)
          == (friends_heard(ear, chorus.entries, beat) >= ear.threshold)
      }
    }
}

// The same, for all of these trials in the yard whose real ears are `ears`.
pub spec fn explains_all(ear: Ear, dog: Dog, ears: [Ear], trials: [Trial]) -> Bool {
  every trial in trials {
    trial.roles.size == ears.size and explains(ear, dog, trial, chorus.run(ears, trial))
  }
}

pub spec fn fits_all(ear: Ear, clues: [Clue]) -> Bool {
  every clue in clues { fits(ear, clue) }
}

// A dog that joined gives two clues: what was enough, and what wasn't enough the beat before.
pub fn clues_in(trial: Trial, chorus: Chorus, dog: Dog) -> List<Clue> {
  require dog < trial.roles.size and dog < chorus.entries.size

  // The page never holds a clue against the truth.
  claim every ears: List<Ear> {
    if obeys_rule(ears, trial, chorus) {
      every clue in result { fits(ears[dog], clue) }
    }
  }

  // The clues tell all that the trial does: they rule out each ear that it rules out, and no other.
  claim every ear: Ear { fits_all(ear, result) == explains(ear, dog, trial, chorus) }

  if trial.roles[dog] != :listening { return [] }
  entry = chorus.entries[dog] else return [clue_on(chorus, chorus.last_beat(), false)]
  [clue_on(chorus, entry - 2, false), clue_on(chorus, entry - 1, true)]
}

fn clue_on(chorus: Chorus, beat: Int, did_join: Bool) -> Clue {
  claim every ear: Ear {
    fits(ear, result) == ((friends_heard(ear, chorus.entries, beat) >= ear.threshold) == did_join)
  }

  Clue { voices: chorus.voices_on(beat), did_join }
}

// Leaves out each clue that adds nothing, and puts those where the dog joined first.
pub fn sharpest(clues: [Clue]) -> List<Clue> {
  // No clue is made up, and those that are left out rule out nothing more.
  claim every clue in result { clues.has(clue) }
  claim every ear: Ear { fits_all(ear, result) == fits_all(ear, clues) }

  var kept = List<Clue>()
  for clue in clues {
    is_obvious = clue.voices.is_empty() and not clue.did_join
    if is_obvious or kept.any(other => implies(other, clue)) { continue }
    kept.retain(other => not implies(clue, other))
    kept.push(clue)
  }

  kept.sorted_by(clue => (not clue.did_join, clue.voices.size))
}

// A dog that joins a few would join more, and one that ignores many would ignore some of them.
fn implies(known: Clue, other: Clue) -> Bool {
  claim every ear: Ear {
    if result and fits(ear, known) { fits(ear, other) }
  }

  if known.did_join != other.did_join { return false }
  if known.did_join {
    is_among(known.voices, other.voices)
  } else {
    is_among(other.voices, known.voices)
  }
}

fn is_among(few: [Dog], many: [Dog]) -> Bool { few.all(dog => many.has(dog)) }

// Every ear with no more than `max_friends` of the `others` that fits all the clues.
pub fn explanations(clues: [Clue], others: Friends, max_friends: Size) -> List<Ear> {
  claim result.all_distinct(ear => ear)
  claim every ear: Ear {
    result.has(ear) == (is_group(ear.friends, others, max_friends) and could_be(ear, clues))
  }

  var ears = List<Ear>()
  groups = groups_of(others, max_friends)
  for at, friends in groups {
    invariant every ear: Ear {
      ears.has(ear) == (groups[..at].has(ear.friends) and could_be(ear, clues))
    }

    for threshold in 1..friends.size + 1 {
      invariant every ear: Ear {
        is_done =
          groups[..at].has(ear.friends) or (ear.friends == friends and ear.threshold < threshold)
        ears.has(ear) == (is_done and could_be(ear, clues))
      }

      ear = Ear { friends, threshold }
      if clues.all(clue => fits(ear, clue)) { ears.push(ear) }
    }
  }

  ears
}

spec fn could_be(ear: Ear, clues: [Clue]) -> Bool {
  ear.threshold <= ear.friends.size and fits_all(ear, clues)
}

// Every group of no more than `max_size` of these dogs, with the smallest groups first.
pub fn groups_of(dogs: Friends, max_size: Size) -> List<List<Dog>> {
  claim every group: List<Dog> { result.has(group) == is_group(group, dogs, max_size) }
  claim result.all_distinct(group => group)
  claim every i in 1..result.size { result[i - 1].size <= result[i].size }

  var groups: List<List<Dog>> = [[]]
  for at, dog in dogs {
    invariant every group: List<Dog> { groups.has(group) == is_group(group, dogs[..at], max_size) }
    invariant groups.all_distinct(group => group)

    // A group either leaves out this dog, or ends with it.
    prove every group: List<Dog> {
      is_group(group, dogs[..at + 1], max_size)
        == (is_group(group, dogs[..at], max_size)
          or (0 < group.size <= max_size
            and group[group.size - 1] == dog
            and is_group(group[..group.size - 1], dogs[..at], max_size)))
    }

    groups.append(groups.filter(group => group.size < max_size).map(group => group + [dog]))
  }

  groups.sorted_by(group => group.size)
}

// A group is written in order, as friends are, so there's just one way to write it.
pub spec fn is_group(group: [Dog], dogs: [Dog], max_size: Int) -> Bool {
  group.size <= max_size
    and (every dog in group { dogs.has(dog) })
    and every i in 1..group.size { group[i - 1] < group[i] }
}
