// The yard that's open, and the way to write in its casebook.
import router
import ./rules/casebook { Casebook }
import ./rules/ear { all_dogs }
import ./rules/yards { Yard }
import ./saving

pub var yard = first_yard()
pub live puzzle = @yard.puzzle()
pub live dogs = all_dogs(@puzzle.size())

// Whether this yard opened in place of one that a link failed to name.
pub var is_stand_in = not link().is_empty() and yards.from_key(link()) is none

fn link() -> Text { router.query("yard") else "" }

// A link decides where the page opens, and otherwise the player carries on where they were.
fn first_yard() -> Yard {
  if yards.from_key(link()) is some(linked) { return linked }
  saving.last_yard else :trail(:first_snow)
}

pub fn open(next: Yard) {
  if next != @yard { @is_stand_in = false }
  @yard = next
  saving.bookmark(next)
}

pub fn write<R: Owned>(make_change: pure fn(edit Casebook) -> R) -> R {
  saving.change(@yard, @puzzle, make_change)
}
