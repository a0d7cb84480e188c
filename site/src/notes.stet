// The player's map, and what the trials say about it.
import ./game
import ./rules/clues { Clue }
import ./rules/ear { Dog, Threshold }
import ./rules/verdict { Verdict }
import ./stage

// The dog whose page of the notebook is open.
pub var subject: Dog = 0

// What the last check found wrong. It lapses once the map is changed, or its trial isn't shown.
var last_verdict: Verdict? = none

// The map may be changed in another tab too.
task withdraw_verdict {
  restart on stage.book.map

  @last_verdict = none
}

pub live objection: Verdict? = match @last_verdict else :correct {
  :correct => none
  :unfinished(_) | :overdrawn(_) => @last_verdict
  :contradicted(_, trial) | :surprised(_, trial) => if stage.shown == trial {
    @last_verdict
  } else {
    none
  }
}

// For each dog, the clues from the trials that have been heard.
pub live clues_by_dog: List<List<Clue>> =
  game.dogs.map(dog => stage.book.clues_about(dog, game.puzzle))

// How many ears the subject could still have.
pub live explanation_count = stage.book.explanations_of(@subject, game.puzzle).size

// Whether the map can't explain this clue. A dog with no friends drawn yet is left in peace.
pub fn clashes(dog: Dog, clue: Clue) -> Bool {
  drawn = stage.book.map[dog]
  not drawn.friends.is_empty() and not clues.fits(drawn, clue)
}

pub fn is_contradicted(dog: Dog) -> Bool { @clues_by_dog[dog].any(clue => clashes(dog, clue)) }

pub fn reset() {
  @subject = 0
  @last_verdict = none
}

pub fn study(dog: Dog) { @subject = dog }

pub fn toggle_friend(dog: Dog, friend: Dog) {
  game.write(book => book.toggle_friend(dog, friend))
  @subject = dog
}

pub fn set_threshold(dog: Dog, threshold: Threshold) {
  game.write(book => book.set_threshold(dog, threshold))
}

pub fn check_map() {
  // A second press would find the new trial in the book, and call the wrong guess a free check.
  if @objection is some(:surprised(dog, _)) {
    @subject = dog
    return
  }

  stage.skip()
  puzzle = game.puzzle
  found = game.write(book => book.check(puzzle))
  @last_verdict = found
  match found {
    :correct => stage.cheer()
    :unfinished(dog) | :overdrawn(dog) => @subject = dog
    :contradicted(dog, trial) => {
      @subject = dog
      stage.show(trial)
    }
    :surprised(dog, trial) => {
      @subject = dog
      stage.play(trial, true)
    }
  }
}
