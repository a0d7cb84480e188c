// What a book's trials say about each dog: its clues, and the ears that it could still have.
part of casebook

pub fn Casebook.clues_about(self, dog: Dog, puzzle: Puzzle) -> List<Clue> {
  claim every ear: Ear {
    fits_all(ear, result) == explains_all(ear, dog, puzzle.ears, @trials)
  }

  clues.sharpest(
    @trials.flat_map(trial => clues.clues_in(trial, chorus.run(puzzle.ears, trial), dog))
  )
}

// Every ear that the dog could still have, as far as the player can tell.
pub fn Casebook.explanations_of(self, dog: Dog, puzzle: Puzzle) -> List<Ear> {
  require dog < puzzle.size()
  claim result.all_distinct(ear => ear)
  claim every ear: Ear {
    result.has(ear)
      == (is_possible(ear, dog, puzzle.size())
        and ear.friends.size <= puzzle.max_friends()
        and explains_all(ear, dog, puzzle.ears, @trials))
  }

  // The truth is never ruled out, so a player who trusts the last explanation loses no star.
  claim if is_playable(puzzle.ears) { result.has(puzzle.ears[dog]) }
  claim if is_playable(puzzle.ears) and result.size == 1 { result[0] == puzzle.ears[dog] }

  clues.explanations(@clues_about(dog, puzzle), all_but(dog, puzzle.size()), puzzle.max_friends())
}

fn Casebook.explanations_by_dog(self, puzzle: Puzzle) -> List<List<Ear>> {
  claim result.size == puzzle.size()
  claim every dog, left in result {
    left.all_distinct(ear => ear)
      and (every ear: Ear { left.has(ear) == is_left(ear, dog, self, puzzle) })
      and if is_playable(puzzle.ears) { left.has(puzzle.ears[dog]) }
  }

  all_dogs(puzzle.size()).map(dog => @explanations_of(dog, puzzle))
}

// Whether the player could still believe that the dog has this ear.
spec fn is_left(ear: Ear, dog: Dog, book: Casebook, puzzle: Puzzle) -> Bool {
  is_possible(ear, dog, puzzle.size())
    and ear.friends.size <= puzzle.max_friends()
    and explains_all(ear, dog, puzzle.ears, book.trials)
}
