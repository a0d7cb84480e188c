// Judges the player's map against the real yard.
import ./chorus
import ./clues
import ./ear { Dog, Ear, all_but, all_dogs }
import ./trial { Role, Trial }

pub type Verdict =
  | correct
  // The map gives this dog no friends yet.
  | unfinished(dog: Dog)
  // The map is wrong about this dog in a trial that's already been heard.
  | contradicted(dog: Dog, trial: Trial)
  // The map fits all that's been heard, but is wrong about this dog in a new trial.
  | surprised(dog: Dog, trial: Trial)

pub fn judge(ears: [Ear], map: [Ear], heard: [Trial]) -> Verdict {
  require map.size == ears.size
  claim (result is :correct) == (map == ears)

  if map == ears { return :correct }
  if map.find_where(ear => ear.friends.is_empty()) is some(dog) { return :unfinished(dog) }
  for trial in heard {
    if misjudged_dogs(ears, map, trial).first() is some(dog) { return :contradicted(dog, trial) }
  }

  dog = all_dogs(ears.size).first_where(dog => map[dog] != ears[dog]) else panic("the maps differ")
  :surprised(dog, telling_trial(ears, map, dog))
}

// The dogs that did something in this trial that the map can't explain, given what they heard.
pub fn misjudged_dogs(ears: [Ear], map: [Ear], trial: Trial) -> List<Dog> {
  heard = chorus.run(ears, trial)
  all_dogs(ears.size).filter(dog => {
    not clues.clues_in(trial, heard, dog).all(clue => clues.fits(map[dog], clue))
  })
}

// A trial with as few starters as possible that shows the map to be wrong about this dog. Every
// other dog is indoors, so nothing else can be to blame.
fn telling_trial(ears: [Ear], map: [Ear], dog: Dog) -> Trial {
  for starters in clues.groups_of(all_but(dog, ears.size), ears.size) {
    joining = clues.Clue { voices: starters, did_join: true }
    if clues.fits(ears[dog], joining) == clues.fits(map[dog], joining) { continue }
    var trial = Trial { roles: List.filled(ears.size, Role.indoors) }
    trial.roles[dog] = :listening
    for starter in starters { trial.roles[starter] = :siren }
    return trial
  }

  panic("some group of starters tells any two different ears apart")
}
