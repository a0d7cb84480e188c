// A yard to solve: the dogs' real ears, and the fewest starters that raise them all.
import ./chorus
import ./ear { Ear }
import ./trial { Role, Trial }

// No other file can build one of these, so every target on the page comes from `Puzzle.new`.
pub type Puzzle { pub readonly ears: List<Ear>, pub readonly solution: Trial }
  // The solution really wakes the entire yard.
  claim raises(@ears, @solution)

  // No trial does it with fewer starters.
  claim every trial: Trial {
    if raises(@ears, trial) { trial.starter_count() >= @solution.starter_count() }
  }

pub fn Puzzle.new(ears: [Ear]) -> Puzzle {
  claim result.ears == ears
  claim terminates

  // A siren for every dog raises any yard, which is why the search ends.
  spec everyone = Trial { roles: ears.map(_ => Role.siren) }
  prove raises(ears, everyone)

  var sirens: Size = 0
  loop {
    decreases ears.size - sirens

    // No smaller number of sirens has been enough.
    invariant every trial: Trial {
      if raises(ears, trial) { trial.starter_count() >= sirens }
    }

    if search(ears, [], sirens) is some(solution) { return Puzzle { ears, solution } }
    sirens += 1
  }
}

pub fn Puzzle.size(self) -> Size { @ears.size }

pub fn Puzzle.target(self) -> Size {
  // The target can be met, and it can't be beaten.
  claim raises(@ears, @solution) and result == @solution.starter_count()
  claim every trial: Trial {
    if raises(@ears, trial) { trial.starter_count() >= result }
  }

  @solution.starter_count()
}

// The player is told this, so that there's an end to the possibilities.
pub fn Puzzle.max_friends(self) -> Size {
  claim every ear in @ears { ear.friends.size <= result }
  claim result == 0 or any ear in @ears { ear.friends.size == result }

  @ears.map(ear => ear.friends.size).max() else 0
}

// Whether the trial sets the entire yard howling.
pub fn raises(ears: [Ear], trial: Trial) -> Bool {
  claim result
    == (trial.roles.size == ears.size
      and every dog in 0..ears.size { chorus.run(ears, trial).entries[dog] is not none })
  claim never panics
  claim terminates

  trial.roles.size == ears.size and chorus.run(ears, trial).is_full()
}

// Looks for a trial that raises the yard, begins with the roles in `chosen`, and has no more than
// `sirens` starters in all.
fn search(ears: [Ear], chosen: [Role], sirens: Size) -> Trial? {
  claim if result is some(found) { raises(ears, found) and found.starter_count() <= sirens }
  claim if result is none {
    every trial: Trial {
      if begins_with(trial, chosen) and raises(ears, trial) { trial.starter_count() > sirens }
    }
  }

  decreases ears.size - chosen.size

  so_far = Trial { roles: chosen }
  if so_far.starter_count() > sirens { return none }
  if chosen.size >= ears.size {
    return if raises(ears, so_far) { so_far } else { none }
  }

  // A dog that's indoors never howls, so that role needn't be tried.
  if search(ears, chosen + [Role.siren], sirens) is some(found) { return found }
  search(ears, chosen + [Role.listening], sirens)
}

spec fn begins_with(trial: Trial, chosen: [Role]) -> Bool {
  chosen.size <= trial.roles.size and trial.roles[..chosen.size] == chosen
}
