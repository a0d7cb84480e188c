// The three stars, and when a book has earned them.
part of casebook

pub type Star = true_map | unaided_map | full_chorus

// This doesn't mention the target, so the last star doesn't rest on that number being right.
spec fn deserves(book: Casebook, star: Star, ears: [Ear]) -> Bool {
  match star {
    :true_map => book.is_confirmed
    :unaided_map => book.is_confirmed
      and book.failed_checks == 0
      and every advice in book.hints { advice is :start(_) | :sound_siren }
    :full_chorus => any trial in book.trials {
      raises(ears, trial) and every other: Trial {
        if raises(ears, other) { other.starter_count() >= trial.starter_count() }
      }
    }
  }
}

// Whether the map has been drawn with no wrong guess or hint, so far.
pub fn Casebook.is_unaided(self) -> Bool {
  claim result
    == (@failed_checks == 0 and every advice in @hints { advice is :start(_) | :sound_siren })

  @failed_checks == 0 and not @hints.any(advice => advice.is_about_map())
}

pub fn Casebook.has_earned(self, star: Star, puzzle: Puzzle) -> Bool {
  claim result == deserves(self, star, puzzle.ears)

  // Neither of the map's stars goes to a wrong map, however the book was saved.
  claim if result and star != :full_chorus and @belongs_to(puzzle) { @map == puzzle.ears }

  match star {
    :true_map => @is_confirmed
    :unaided_map => @is_confirmed and @is_unaided()
    :full_chorus => @fewest_starters(puzzle) == puzzle.target()
  }
}

pub fn Casebook.stars(self, puzzle: Puzzle) -> List<Star> {
  claim every star: Star { result.has(star) == deserves(self, star, puzzle.ears) }
  claim result.all_distinct(star => star)

  Star.all.filter(star => @has_earned(star, puzzle))
}

pub fn Casebook.is_solved(self, puzzle: Puzzle) -> Bool {
  claim result
    == (deserves(self, :true_map, puzzle.ears) and deserves(self, :full_chorus, puzzle.ears))

  @has_earned(:true_map, puzzle) and @has_earned(:full_chorus, puzzle)
}

// The fewest starters with which the player has raised the entire yard.
pub fn Casebook.fewest_starters(self, puzzle: Puzzle) -> Size? {
  claim every trial in @trials {
    if raises(puzzle.ears, trial) { result is some(fewest) and fewest <= trial.starter_count() }
  }

  claim if result is some(fewest) {
    any trial in @trials {
      raises(puzzle.ears, trial) and trial.starter_count() == fewest
    }
  }

  @trials.filter(trial => raises(puzzle.ears, trial)).map(trial => trial.starter_count()).min()
}
