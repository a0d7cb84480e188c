// All that the player has done in one yard, which is what's saved, and the moves that change it.
// Its parts, in casebook/, only read a book. The claims on every method hold there too.
part casebook/explanations, casebook/hints, casebook/stars

import json { Json }
import ./clues { Clue, explains, explains_all, fits_all }
import ./chorus
import ./ear { Dog, Ear, Threshold, all_but, all_dogs, is_playable, is_possible }
import ./hint { Advice, Hint, is_true_of, is_winning }
import ./puzzle { Puzzle, raises }
import ./trial { Trial }
import ./verdict { Verdict, exposes, is_wrong_guess }

pub type Casebook {
  pub readonly map: List<Ear>,
  pub readonly trials: List<Trial> = [],
  pub readonly failed_checks: Size = 0,
  pub readonly is_confirmed: Bool = false,
  pub readonly hints: List<Advice> = [],
}
  // A confirmed map is locked.
  claim every method {
    if old @is_confirmed { @is_confirmed and @map == old @map }
  }

  // Nothing but a check confirms a map, or counts a wrong guess.
  claim every method except [check] {
    @is_confirmed == old @is_confirmed and @failed_checks == old @failed_checks
  }

  // Nothing but taking a hint changes the count of them.
  claim every method except [take_hint] { @hints == old @hints }

  // A book that stopped belonging to its yard would be dropped, with all of the player's work.
  // `check` claims this too, of the yard that it's given.
  claim every method except [check] {
    every puzzle: Puzzle {
      if (old self).belongs_to(puzzle) { @belongs_to(puzzle) }
    }
  }

  // A star that's been earned is never taken away.
  claim every method {
    every ears: List<Ear> {
      every star: Star {
        if deserves(old self, star, ears) { deserves(self, star, ears) }
      }
    }
  }

  // No trial is lost, moved or written down twice.
  claim every method {
    @trials.size >= old @trials.size
      and @trials[..old @trials.size] == old @trials
      and every at in old @trials.size..@trials.size { not @trials[..at].has(@trials[at]) }
  }

  // So Desk.file never refuses a book that a method has changed.
  claim every method { @follows(old self) }

pub Casebook is Json

pub fn Casebook.new(size: Size) -> Casebook {
  claim every puzzle: Puzzle { result.belongs_to(puzzle) == (puzzle.size() == size) }
  claim result.trials.is_empty() and result.failed_checks == 0 and not result.is_confirmed
  claim result.hints.is_empty()

  Casebook { map: List.filled(size, Ear {}) }
}

// What's saved may have been edited by hand, so it's held against the yard before it's used.
pub fn Casebook.belongs_to(self, puzzle: Puzzle) -> Bool {
  claim result
    == (@map.size == puzzle.ears.size
      and (every dog, ear in @map { ear.suits(dog, @map.size) })
      and (every trial in @trials { trial.roles.size == @map.size })
      and if @is_confirmed { @map == puzzle.ears })

  if @map.size != puzzle.size() or (@is_confirmed and @map != puzzle.ears) { return false }
  for dog, ear in @map {
    if not ear.suits(dog, puzzle.size()) { return false }
  }

  @trials.all(trial => trial.roles.size == puzzle.size())
}

// Whether this book may take the place of an earlier one, without undoing any of it.
pub fn Casebook.follows(self, earlier: Casebook) -> Bool {
  claim if result {
    (every trial in earlier.trials { @trials.has(trial) })
      and @failed_checks >= earlier.failed_checks
      and (every advice in earlier.hints { @hints.has(advice) })
      and (not earlier.is_confirmed or @map == earlier.map)
      and every ears: List<Ear> {
        every star: Star {
          if deserves(earlier, star, ears) { deserves(self, star, ears) }
        }
      }
  }

  if @trials.size < earlier.trials.size or @trials[..earlier.trials.size] != earlier.trials {
    return false
  }

  if @hints.size < earlier.hints.size or @hints[..earlier.hints.size] != earlier.hints {
    return false
  }

  if not earlier.is_confirmed { return @failed_checks >= earlier.failed_checks }
  @is_confirmed
    and @map == earlier.map
    and @failed_checks == earlier.failed_checks
    and @is_unaided() == earlier.is_unaided()
}

// A trial that's run again gives the same chorus, so it's only written down once.
pub fn Casebook.record(edit self, trial: Trial) {
  require trial.roles.size == @map.size
  claim @trials == if old @trials.has(trial) { old @trials } else { old @trials + [trial] }
  claim @map == old @map

  if not @trials.has(trial) { @trials.push(trial) }
}

pub fn Casebook.toggle_friend(edit self, dog: Dog, friend: Dog) {
  require dog < @map.size and friend < @map.size
  claim if old @is_confirmed { identical(self, old self) }
  claim changes_only(dog, old self, self)
  claim every other: Dog {
    is_toggled = other == friend and friend != dog and not @is_confirmed
    @map[dog].friends.has(other) == (old @map[dog].friends.has(other) != is_toggled)
  }

  // The threshold stays, unless it can no longer be met.
  claim @map[dog].threshold == min(old @map[dog].threshold, max(@map[dog].friends.size, 1))
    or identical(self, old self)

  if not @is_confirmed and dog != friend { @map[dog].toggle(friend) }
}

pub fn Casebook.set_threshold(edit self, dog: Dog, threshold: Threshold) {
  require dog < @map.size
  claim if old @is_confirmed { identical(self, old self) }
  claim changes_only(dog, old self, self) and @map[dog].friends == old @map[dog].friends
  claim if threshold <= @map[dog].friends.size and not @is_confirmed {
    @map[dog].threshold == threshold
  }

  if not @is_confirmed and threshold <= @map[dog].friends.size { @map[dog].threshold = threshold }
}

spec fn changes_only(dog: Dog, before: Casebook, after: Casebook) -> Bool {
  after.trials == before.trials
    and after.map.size == before.map.size
    and every other, ear in before.map { other == dog or after.map[other] == ear }
}

// A check only counts as failed if it gives something away, by showing a new trial.
pub fn Casebook.check(edit self, puzzle: Puzzle) -> Verdict {
  require @belongs_to(puzzle)
  claim @belongs_to(puzzle) and @map == old @map
  claim @is_confirmed == (@map == puzzle.ears) and @is_confirmed == (result is :correct)

  // So all that `judge` claims of a verdict is true of the one that the player is given.
  claim result == verdict.judge(puzzle.ears, @map, old @trials)

  // A wrong guess is counted once, and adds the trial that exposes it. Any other check is free.
  claim (result is :surprised(_, _)) == is_wrong_guess(puzzle.ears, @map, old @trials)
  claim if result is :surprised(dog, trial) {
    @failed_checks == old @failed_checks + 1
      and @trials == old @trials + [trial]
      and exposes(trial, dog, puzzle.ears, @map)
  } else {
    @failed_checks == old @failed_checks and @trials == old @trials
  }

  // A star is only lost over a dog whose page still shows more than one explanation.
  claim if result is :surprised(dog, _) {
    if (old self).explanations_of(dog, puzzle) returns left {
      left.has(@map[dog]) and left.size > 1
    }
  }

  // Nobody pays twice for the same map.
  claim not is_wrong_guess(puzzle.ears, @map, @trials)

  found = verdict.judge(puzzle.ears, @map, @trials)
  @is_confirmed = found is :correct
  if found is :surprised(_, trial) {
    @failed_checks += 1
    @record(trial)
  }

  found
}

// Gives a hint and counts it, unless the yard is solved, or the player hasn't agreed to its price.
pub fn Casebook.take_hint(
  edit self,
  puzzle: Puzzle,
  open: Dog,
  setup: Trial,
  may_cost_star: Bool,
) -> Hint? {
  require @belongs_to(puzzle) and open < @map.size
  claim self == Casebook { ..old self, hints: @hints }
  claim (result is none)
    == (old @is_solved(puzzle) or (not may_cost_star and old @would_hint_cost_star(puzzle)))
  claim if result is some(found) { found == (old self).hint_for(puzzle, open, setup) }

  // Advice is counted just when it's given for the first time.
  claim if result is some(found) and found.advice() is some(advice) and not old @hints.has(advice) {
    @hints == old @hints + [advice]
  } else {
    @hints == old @hints
  }

  // The second star is never lost without a yes, and never survives a hint about the map.
  claim if not may_cost_star { @is_unaided() == old @is_unaided() }
  claim if result is some(:fact(_, _) | :question(_, _, _, _)) { not @is_unaided() }

  if @is_solved(puzzle) or (not may_cost_star and @would_hint_cost_star(puzzle)) { return none }
  found = @hint_for(puzzle, open, setup)
  if found.advice() is some(advice) and not @hints.has(advice) { @hints.push(advice) }
  found
}

// The book as it reads while this trial's chorus is still playing, so that it doesn't spoil the
// end.
pub fn Casebook.without(self, trial: Trial) -> Casebook {
  claim result == Casebook { ..self, trials: result.trials }
  claim every other: Trial {
    result.trials.has(other) == (@trials.has(other) and other != trial)
  }

  Casebook { ..self, trials: @trials.filter(other => other != trial) }
}
