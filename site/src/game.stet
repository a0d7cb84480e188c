// The yard that's open, and the player's casebook for it.
import ./rules/casebook { Casebook }
import ./rules/ear { all_dogs }
import ./rules/yards { Yard }
import ./shelf

pub var yard = Yard.trail(:first_snow)
pub live puzzle = @yard.puzzle()
pub live dogs = all_dogs(@puzzle.size())
pub live book = shelf.book(@yard, @puzzle)

pub fn write<R: Owned>(make_change: pure fn(edit Casebook) -> R) -> R {
  shelf.change(@yard, @puzzle, make_change)
}
