// The player's casebooks, which are kept in the browser.
import json { Json }
import storage
import ./rules/casebook { Casebook }
import ./rules/puzzle { Puzzle }
import ./rules/yards { Yard }

// Each book is filed under its yard's key.
data Shelf { books: Map<Text, Casebook> = Map(), last_key: Text = "" }
Shelf is Json

fn Shelf.book(self, yard: Yard, puzzle: Puzzle) -> Casebook {
  claim result.belongs_to(puzzle)
  claim if @books.get(yard.key()) is some(saved_book) and saved_book.belongs_to(puzzle) {
    result == saved_book
  }

  if @books.get(yard.key()) is some(book) and book.belongs_to(puzzle) { return book }
  Casebook(puzzle.size())
}

// Every move is saved here, so none can undo the player's work, however its book was made.
fn Shelf.file(edit self, yard: Yard, puzzle: Puzzle, take changed: Casebook) {
  require changed.belongs_to(puzzle) and changed.follows(@book(yard, puzzle))
  claim @books.get(yard.key()) == old changed
  claim every key, other in old @books { key == yard.key() or @books.get(key) == other }

  @books[yard.key()] = changed
  @last_key = yard.key()
}

// The wild yards in which the player has done something, with the one that was begun last first.
fn Shelf.wild_yards(self) -> List<Yard> {
  // A wild yard can't be found in any other way, so one that's left out is as good as erased.
  claim every key, _ in @books {
    if yards.from_key(key) is some(yard) and yard is :wild(_, _) { result.has(yard) }
  }

  @books.keys().filter_map(key => yards.from_key(key)).filter(it => it is :wild(_, _)).reversed()
}

live saved = storage.slot("casebooks", Shelf {})

pub live last_yard = yards.from_key(@saved.value.last_key)
pub live wild_yards = @saved.value.wild_yards()

pub fn bookmark(yard: Yard) { @saved.change(shelf => shelf.last_key = yard.key()) }

pub fn book(yard: Yard, puzzle: Puzzle) -> Casebook { @saved.value.book(yard, puzzle) }

// The change is made to the newest saved book, so it doesn't undo what another tab has done.
pub fn change<R: Owned>(yard: Yard, puzzle: Puzzle, make_change: pure fn(edit Casebook) -> R) -> R {
  @saved.change(shelf => {
    var changed = shelf.book(yard, puzzle)
    outcome = make_change(edit changed)
    shelf.file(yard, puzzle, changed)
    outcome
  })
}

pub fn erase(yard: Yard, size: Size) {
  @saved.change(shelf => shelf.books[yard.key()] = Casebook(size))
}
