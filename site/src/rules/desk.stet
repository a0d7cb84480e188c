// One tab's moves, from when they're made until they're in storage. saving.stet has the whole way.
import ./casebook { Casebook }
import ./puzzle { Puzzle }
import ./shelf { Shelf }
import ./yards { Yard }

// A book with moves that aren't in storage yet, and the saved book that they were made on.
data Draft { yard: Yard, puzzle: Puzzle, book: Casebook, base: Casebook }

fn Draft.is_in(self, shelf: Shelf) -> Bool { shelf.work(@yard, @puzzle) == @book }

// Whether another tab has saved new work in this draft's yard.
fn Draft.is_overtaken(self, shelf: Shelf) -> Bool {
  shelf.work(@yard, @puzzle) is some(saved) and saved != @base
}

// What one tab has: the shelf as it last saw it in storage, and its drafts, by their yards' keys.
pub type Desk { stored: Shelf, drafts: Map<Text, Draft> = Map() }
  claim every key, draft in @drafts { key == draft.yard.key() }

pub fn Desk.new(take stored: Shelf) -> Desk { Desk { stored } }

spec fn shows(desk: Desk, key: Str) -> Casebook? {
  if desk.drafts.get(key) is some(draft) { draft.book } else { desk.stored.filed(key) }
}

// What the tab shows, which is also what it saves.
pub fn Desk.shown(self) -> Shelf {
  claim every key: Text { result.filed(key) == shows(self, key) }

  // A yard with no draft is written back as it was read, whether it's damaged or not.
  claim every key, entry in @stored.entries { @drafts.has(key) or result.entries.get(key) == entry }

  // Nor does a move erase the damaged work that it replaces.
  claim every text in @stored.replaced { result.replaced.has(text) }
  claim every key, draft in @drafts {
    if @stored.entries.get(key) is some(entry) {
      result.replaced.has(entry.text)
        or (entry.book is some(book) and book.belongs_to(draft.puzzle))
    }
  }

  var shelf = copy @stored
  for _, draft in @drafts {
    invariant every key, _ in _rest { shelf.entries.get(key) == @stored.entries.get(key) }

    shelf.put(draft.yard, draft.puzzle, draft.book)
  }

  shelf
}

pub fn Desk.is_saved(self) -> Bool {
  claim if result {
    every key: Text { shows(self, key) == @stored.filed(key) }
  }

  @drafts.is_empty()
}

// Every move is filed here, so none can undo the player's work, however its book was made.
pub fn Desk.file(edit self, yard: Yard, puzzle: Puzzle, take changed: Casebook) {
  require changed.belongs_to(puzzle) and changed.follows(@shown().book(yard, puzzle))
  claim shows(self, yard.key()) == old changed and changes_only(yard, old self, self)

  @put(yard, puzzle, changed)
}

pub fn Desk.erase(edit self, yard: Yard, puzzle: Puzzle) {
  claim changes_only(yard, old self, self)

  @put(yard, puzzle, Casebook(puzzle.size()))
}

spec fn changes_only(yard: Yard, before: Desk, after: Desk) -> Bool {
  identical(after.stored, before.stored)
    and every key: Text { key == yard.key() or shows(after, key) == shows(before, key) }
}

fn Desk.put(edit self, yard: Yard, puzzle: Puzzle, take book: Casebook) {
  draft = Draft { yard, puzzle, book, base: @stored.book(yard, puzzle) }
  if draft.is_in(@stored) {
    @drafts.retain((key, _) => key != yard.key())
  } else {
    @drafts[yard.key()] = draft
  }
}

// Takes in what's in storage now, and gives the yards in which that cost this tab some moves.
pub fn Desk.catch_up(edit self, newest: Shelf) -> List<Yard> {
  claim identical(@stored, newest)

  // No move goes without a word.
  claim every key, draft in old @drafts {
    @drafts.get(key) == draft or draft.is_in(newest) or result.has(draft.yard)
  }

  // A move is only lost to work that was saved in its own yard meanwhile.
  claim every key, draft in old @drafts {
    saved = newest.filed(draft.yard.key())
    if saved is none or saved == draft.base { @drafts.get(key) == draft or draft.is_in(newest) }
  }

  // The next save can't undo what another tab has saved.
  claim every _, draft in @drafts {
    if newest.filed(draft.yard.key()) is some(saved) and saved.belongs_to(draft.puzzle) {
      saved == draft.base
    }
  }

  @stored = newest
  var lost = List<Yard>(), kept = Map<Text, Draft>()
  for key, draft in @drafts {
    if draft.is_in(newest) { continue }
    if draft.is_overtaken(newest) { lost.push(draft.yard) } else { kept[key] = draft }
  }

  @drafts = kept
  lost
}
