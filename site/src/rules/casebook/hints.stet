// Which hint a book gets, and what it costs. hint.stet chooses it, and `take_hint` is the move.
part of casebook

// The hint for a player who has this dog's page open, and this trial set up.
pub fn Casebook.hint_for(self, puzzle: Puzzle, open: Dog, setup: Trial) -> Hint {
  require @belongs_to(puzzle) and open < @map.size
  claim @is_confirmed == (result is :start(_, _) | :sound_siren(_))

  // A fact follows from the trials, is true of the real dog, and isn't on the map yet.
  claim if result is :fact(dog, fact) {
    dog < @map.size
      and (every ear: Ear {
        if is_left(ear, dog, self, puzzle) { is_true_of(fact, ear) }
      })
      and not is_true_of(fact, @map[dog])
      and if is_playable(puzzle.ears) { is_true_of(fact, puzzle.ears[dog]) }
  }

  // A question's trial rules out an explanation, whatever the dog does.
  claim if result is :question(dog, sirens, _, _) {
    every trial: Trial {
      if trial.starts_just(sirens, puzzle.size()) {
        any ear: Ear {
          is_left(ear, dog, self, puzzle)
            and not explains(ear, dog, trial, chorus.run(puzzle.ears, trial))
        }
      }
    }
  }

  // Nobody is sent to check a wrong map, or to sound sirens that miss the target.
  claim if result is :check_map and is_playable(puzzle.ears) { @map == puzzle.ears }
  claim if result is :sound_siren(sirens) { is_winning(sirens, puzzle.ears, puzzle.target()) }
  claim if result is :start(dog, _) {
    any starters: List<Dog> {
      starters.has(dog) and is_winning(starters, puzzle.ears, puzzle.target())
    }
  }

  if @is_confirmed {
    return hint.about_starters(@map, puzzle.target(), setup.dogs_with(:siren))
  }

  left = @explanations_by_dog(puzzle)
  found = hint.about_map(@map, left, open)
  if found is :question(dog, sirens, _, _) {
    prove every trial: Trial {
      if trial.starts_just(sirens, puzzle.size()) {
        any ear in left[dog] {
          not explains(ear, dog, trial, chorus.run(puzzle.ears, trial))
        }
      }
    } by {
      hint.question_rules_one_out(puzzle.ears, left[dog], dog, sirens, trial)
    }
  }

  found
}

// Whether the next hint would lose a star that could still be won.
pub fn Casebook.would_hint_cost_star(self, puzzle: Puzzle) -> Bool {
  require @belongs_to(puzzle)
  claim if result { not @is_confirmed and @is_unaided() }

  not @is_confirmed
    and @is_unaided()
    and not hint.are_all_settled(@map, @explanations_by_dog(puzzle))
}

// Two yards that have given the same evidence give the same hint: the same choruses, the same most
// friends that a dog has, the same target, and the same answer on whether the map is true.
pub proof fn same_evidence_same_hint(
  book: Casebook,
  one: Puzzle,
  other: Puzzle,
  open: Dog,
  setup: Trial,
) {
  require book.belongs_to(one) and book.belongs_to(other) and open < book.map.size
  require one.max_friends() == other.max_friends() and one.target() == other.target()
  require every trial in book.trials {
    chorus.run(one.ears, trial) == chorus.run(other.ears, trial)
  }

  claim if book.hint_for(one, open, setup) returns first
      and book.hint_for(other, open, setup) returns second {
    first == second
  }

  prove every dog in all_dogs(book.map.size) {
    if book.explanations_of(dog, one) returns first
        and book.explanations_of(dog, other) returns second {
      identical(first, second)
    }
  } by {
    flat_map_same(
      book.trials,
      trial => clues.clues_in(trial, chorus.run(one.ears, trial), dog),
      book.trials,
      trial => clues.clues_in(trial, chorus.run(other.ears, trial), dog),
    )
  }

  prove if book.explanations_by_dog(one) returns first
      and book.explanations_by_dog(other) returns second {
    identical(first, second)
  }
}
