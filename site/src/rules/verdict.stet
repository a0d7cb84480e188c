// Judges the player's map against the real yard.
import ./chorus { friends_heard, obeys_rule }
import ./clues { explains, explains_all }
import ./ear { Dog, Ear, all_but, all_dogs, is_possible }
import ./laws
import ./telling { joins, telling_group }
import ./trial { Role, Trial }

pub type Verdict =
  | correct
  // The map gives this dog no friends yet.
  | unfinished(dog: Dog)
  // The map is wrong about this dog in a trial that's already been heard.
  | contradicted(dog: Dog, trial: Trial)
  // The map gives this dog more friends than any dog in the yard has, which the player is told.
  | overdrawn(dog: Dog)
  // The map fits all that's been heard, but is wrong about this dog in a new trial.
  | surprised(dog: Dog, trial: Trial)

// Whether a yard that was built from the map would give the real yard's chorus in this trial.
pub spec fn predicts(map: [Ear], ears: [Ear], trial: Trial) -> Bool {
  map.size == ears.size
    and trial.roles.size == ears.size
    and chorus.run(map, trial) == chorus.run(ears, trial)
}

// The only kind of map that costs a star: it's complete, it fits all the trials and the most
// friends that a dog has, and it's wrong.
pub spec fn is_wrong_guess(ears: [Ear], map: [Ear], heard: [Trial]) -> Bool {
  map != ears
    and (every drawn in map {
      any ear in ears { 0 < drawn.friends.size <= ear.friends.size }
    })
    and every trial in heard { predicts(map, ears, trial) }
}

// Whether the dog starts on another beat than the map says, or only one of the two has it start.
pub spec fn exposes(trial: Trial, dog: Dog, ears: [Ear], map: [Ear]) -> Bool {
  dog < ears.size
    and map.size == ears.size
    and trial.roles.size == ears.size
    and chorus.run(map, trial).entries[dog] != chorus.run(ears, trial).entries[dog]
}

pub fn judge(ears: [Ear], map: [Ear], heard: [Trial]) -> Verdict {
  require map.size == ears.size
  require every trial in heard { trial.roles.size == ears.size }
  require every dog, ear in ears { ear.suits(dog, ears.size) and not ear.friends.is_empty() }
  require every dog, ear in map { ear.suits(dog, ears.size) }
  claim never panics
  claim terminates
  claim (result is :correct) == (map == ears)
  claim (result is :surprised(_, _)) == is_wrong_guess(ears, map, heard)

  // What the player is told is true, and no dog is blamed that the map has right.
  claim match result {
    :correct => true
    :unfinished(dog) => dog < map.size and map[dog].friends.is_empty()
    :contradicted(dog, trial) => dog < map.size
      and map[dog] != ears[dog]
      and heard.has(trial)
      and trial.roles.size == ears.size
      and not explains(map[dog], dog, trial, chorus.run(ears, trial))
    :overdrawn(dog) => dog < map.size
      and every ear in ears { ear.friends.size < map[dog].friends.size }
    :surprised(dog, trial) => dog < map.size
      and map[dog] != ears[dog]
      and explains_all(map[dog], dog, ears, heard)
      and not heard.has(trial)
      and exposes(trial, dog, ears, map)
  }

  if map == ears { return :correct }
  if map.find_where(ear => ear.friends.is_empty()) is some(dog) { return :unfinished(dog) }
  for trial in heard {
    if misjudged_dogs(ears, map, trial).first() is some(dog) { return :contradicted(dog, trial) }
  }

  if map.find_where(drawn => ears.all(ear => ear.friends.size < drawn.friends.size)) is some(dog) {
    return :overdrawn(dog)
  }

  dog = all_dogs(ears.size).first_where(dog => map[dog] != ears[dog]) else panic("the maps differ")
  :surprised(dog, telling_trial(ears, map, dog))
}

// The dogs that did something in this trial that the map can't explain, given what they heard.
pub fn misjudged_dogs(ears: [Ear], map: [Ear], trial: Trial) -> List<Dog> {
  require map.size == ears.size and trial.roles.size == ears.size
  claim every dog: Dog {
    result.has(dog)
      == (dog < ears.size and not explains(map[dog], dog, trial, chorus.run(ears, trial)))
  }

  claim result.is_empty() == predicts(map, ears, trial)

  heard = chorus.run(ears, trial)
  prove obeys_rule(map, trial, heard) == predicts(map, ears, trial) by {
    if obeys_rule(map, trial, heard) {
      laws.same_trial_same_chorus(map, trial, heard, chorus.run(map, trial))
    }
  }

  all_dogs(ears.size).filter(dog => {
    not clues.clues_in(trial, heard, dog).all(clue => clues.fits(map[dog], clue))
  })
}

// A trial with as few starters as possible that shows the map to be wrong about this dog. Every
// other dog is indoors, so nothing else can be to blame.
fn telling_trial(ears: [Ear], map: [Ear], dog: Dog) -> Trial {
  require map.size == ears.size and dog < ears.size
  proved require is_possible(ears[dog], dog, ears.size) and is_possible(map[dog], dog, ears.size)
  proved require map[dog] != ears[dog]
  claim exposes(result, dog, ears, map)
  claim never panics

  others = all_but(dog, ears.size)

  // One of the groups that are tried tells the two ears apart, so the panic is never reached.
  spec group = telling_group(ears[dog], map[dog])
  prove clues.is_group(group, others, ears.size) by {
    pigeonhole_in_range(group, other => other, 0, ears.size)
  }

  groups = clues.groups_of(others, ears.size)
  for at, starters in groups {
    invariant every tried in groups[..at] { joins(ears[dog], tried) == joins(map[dog], tried) }

    if ears[dog].is_set_off_by(starters) == map[dog].is_set_off_by(starters) { continue }
    var trial = Trial { roles: List.filled(ears.size, Role.indoors) }
    trial.roles[dog] = :listening
    for starter in starters { trial.roles[starter] = :siren }

    // So the dog joins on beat 1 in the real yard or on the map, but not in both.
    proof first_beat(ears, trial, dog, starters)
    proof first_beat(map, trial, dog, starters)
    return trial
  }

  panic("some group of starters tells any two different ears apart")
}

// Only the starters can set a dog off on beat 1.
proof fn first_beat(ears: [Ear], trial: Trial, dog: Dog, starters: [Dog]) {
  require trial.roles.size == ears.size and dog < ears.size and trial.roles[dog] == :listening
  require every other: Dog {
    starters.has(other) == (other < ears.size and trial.roles[other] == :siren)
  }

  claim (chorus.run(ears, trial).entries[dog] == some(1)) == joins(ears[dog], starters)
}
