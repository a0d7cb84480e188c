// The yard that's open, and the ways to write in its casebook.
import router
import ./rules/casebook { Casebook }
import ./rules/ear { all_dogs }
import ./rules/yards { Yard }
import ./saving

pub var yard = first_yard()
pub live puzzle = @yard.puzzle()
pub live dogs = all_dogs(@puzzle.size())

// Whether to say "That link names no yard." It's said from when such a link is followed, until
// another yard opens or a move is made, whether or not that's saved.
pub var has_broken_link = not link().is_empty() and yards.from_key(link()) is none

fn link() -> Text { router.query("yard") else "" }

// A link decides where the page opens, and otherwise the player carries on where they were.
fn first_yard() -> Yard {
  if yards.from_key(link()) is some(linked) { return linked }
  saving.last_yard else :trail(:first_snow)
}

pub fn open(next: Yard) {
  if next != @yard { @has_broken_link = false }
  @yard = next
  saving.bookmark(next)
}

pub fn write<R: Owned>(make_change: pure fn(edit Casebook) -> R) -> R {
  @has_broken_link = false
  saving.change(@yard, @puzzle, make_change)
}

// The yard is named, so that it's the one that the player was asked about.
pub fn erase(agreed: Yard) {
  @has_broken_link = false
  saving.erase(agreed, agreed.puzzle())
}
