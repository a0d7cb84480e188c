// Asking for a hint, and how long it stands.
import ./game
import ./notes
import ./questions
import ./rules/ear { Ear }
import ./rules/hint { Hint }
import ./rules/trial { Trial }
import ./rules/yards { Yard }
import ./stage

// A hint stands until any of this changes. The book may be changed in another tab too.
data Situation {
  yard: Yard,
  map: List<Ear>,
  is_confirmed: Bool,
  trials_heard: List<Trial>,
  has_hints: Bool,
  setup: Trial,
  choruses_ended: Int,
}

live situation = Situation {
  yard: game.yard,
  map: stage.book.map,
  is_confirmed: stage.book.is_confirmed,
  trials_heard: stage.book.trials,
  has_hints: not stage.book.hints.is_empty(),
  setup: stage.setup,
  choruses_ended: stage.endings,
}

var given: (Hint, Situation)? = none

pub live standing: Hint? = if @given is some((found, then)) and then == @situation {
  found
} else {
  none
}

// Undoing a change doesn't bring the hint back.
task withdraw {
  restart on @standing

  if @standing is none { @given = none }
}

pub action ask() {
  skip if running

  if stage.book.is_solved(game.puzzle) { return }
  stage.skip()
  yard = copy game.yard
  if not stage.book.would_hint_cost_star(game.puzzle) {
    give(yard, false)
    return
  }

  detail = "You'll miss this yard's second star, “Map it with no wrong guess or hint”. Later hints cost no star."
  if await questions.ask(yard, "Take a hint?", detail, "Take the hint") { give(yard, true) }
}

fn give(yard: Yard, may_cost_star: Bool) {
  if yard != game.yard { panic("a hint is for the open yard") }
  (puzzle, open, setup) = (game.puzzle, notes.subject, stage.setup)
  found = game.write(book => book.take_hint(puzzle, open, setup, may_cost_star)) else return
  if found is :fact(dog, _) | :question(dog, _, _, _) { notes.study(dog) }
  if found.sirens() is some(sirens) { stage.arrange(Trial.starting(sirens, puzzle.size())) }
  @given = (found, @situation)
  Window.scroll_into_view("hint-bar")
}

// The first trial makes the timeline taller, which could push the hint off a phone's screen.
pub fn run_setup() {
  stage.sound_siren()
  Window.scroll_into_view("hint-bar")
}
