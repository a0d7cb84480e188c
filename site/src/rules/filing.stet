// How the casebooks are filed in storage, and what becomes of moves that couldn't be saved.
import json { RawJson }
import ./archive { Archive, Entry }
import ./casebook { Casebook }
import ./puzzle { Puzzle }
import ./yards { Yard }

// Every yard's saved work, once the archive has been read.
pub type Shelf {
  // Each is filed under its yard's key.
  entries: Map<Text, Entry> = Map(),
  last_key: Text = "",
  unread: List<RawJson> = [],
  was_garbled: Bool = false,

  // The text that it was read from, if it wouldn't be written back just as it was.
  pub readonly original: Text? = none,
}

pub fn Shelf.empty() -> Shelf { Shelf {} }

pub fn parse(text: Str) -> Shelf {
  claim result.text() == text or result.original == text

  var shelf = from_archive(archive.decode<Archive>(text) else archive.salvage(text))
  if shelf.text() != text { shelf.original = text }
  shelf
}

pub fn Shelf.text(self) -> Text { json.encode(@to_archive()) }

fn from_archive(saved: Archive) -> Shelf {
  claim every key, text in saved.books { result.entries.get(key)?.text == text }
  claim result.unread == saved.unread

  var entries = Map<Text, Entry>()
  for key, text in saved.books { entries[key] = Entry.read(text) }
  Shelf { entries, last_key: saved.last_key, unread: saved.unread, was_garbled: saved.was_garbled }
}

fn Shelf.to_archive(self) -> Archive {
  claim every key, entry in @entries { result.books.get(key) == entry.text }
  claim result.unread == @unread

  var books = Map<Text, RawJson>()
  for key, entry in @entries { books[key] = entry.text }
  Archive { books, last_key: @last_key, unread: @unread, was_garbled: @was_garbled }
}

pub fn Shelf.last_yard(self) -> Yard? { yards.from_key(@last_key) }

// The shelf as it is once it's been saved from this yard.
pub fn Shelf.saved_from(take self, yard: Yard) -> Shelf {
  Shelf { ..self, last_key: yard.key(), original: none }
}

// The book that's filed under this key, if there's one that can be read.
fn Shelf.filed(self, key: Str) -> Casebook? { (try @entries.get(key)).book }

// The work that's filed for this yard, if there's any that fits it.
fn Shelf.work(self, yard: Yard, puzzle: Puzzle) -> Casebook? {
  book = try @filed(yard.key())
  if book.belongs_to(puzzle) { book } else { none }
}

pub fn Shelf.book(self, yard: Yard, puzzle: Puzzle) -> Casebook {
  claim result.belongs_to(puzzle)
  claim if @filed(yard.key()) is some(saved_book) and saved_book.belongs_to(puzzle) {
    result == saved_book
  }

  @work(yard, puzzle) else Casebook(puzzle.size())
}

pub fn Shelf.is_damaged(self, yard: Yard, puzzle: Puzzle) -> Bool {
  @entries.has(yard.key()) and @work(yard, puzzle) is none
}

// Whether there was saved work, and none of it can be used. The open yard is tried first, since any
// other wild one has to be made up again.
pub fn Shelf.is_all_damaged(self, open: Yard, puzzle: Puzzle) -> Bool {
  if @work(open, puzzle) is not none { return false }
  if @entries.is_empty() { return @was_garbled }
  not @entries.any((key, entry) => {
    entry.book is some(book)
      and yards.from_key(key) is some(yard)
      and book.belongs_to(yard.puzzle())
  })
}

// Files this as the yard's book. If what was there is damaged, its text is kept.
fn Shelf.put(edit self, yard: Yard, puzzle: Puzzle, book: Casebook) {
  if @entries.get(yard.key()) is some(entry) and @is_damaged(yard, puzzle) {
    @unread.push(entry.text)
  }

  @entries[yard.key()] = Entry.holding(book)
}

// The wild yards in which the player has done something, with the one that was begun last first.
pub fn Shelf.wild_yards(self) -> List<Yard> {
  // A wild yard can't be found in any other way, so one that's left out is as good as erased.
  claim every key, _ in @entries {
    if yards.from_key(key) is some(yard) and yard is :wild(_, _) { result.has(yard) }
  }

  @entries.keys().filter_map(key => yards.from_key(key)).filter(it => it is :wild(_, _)).reversed()
}

// A book with moves that aren't in storage yet, and the saved book that they were made on.
data Draft { yard: Yard, puzzle: Puzzle, book: Casebook, base: Casebook }

fn Draft.is_in(self, shelf: Shelf) -> Bool { shelf.work(@yard, @puzzle) == @book }

// Whether another tab has saved new work in this draft's yard.
fn Draft.is_overtaken(self, shelf: Shelf) -> Bool {
  shelf.work(@yard, @puzzle) is some(saved) and saved != @base
}

// What one tab has: the shelf as it last saw it in storage, and its drafts, by their yards' keys.
pub type Desk { stored: Shelf, drafts: Map<Text, Draft> = Map() }
  claim every key, draft in @drafts { key == draft.yard.key() }

pub fn Desk.new(take stored: Shelf) -> Desk { Desk { stored } }

spec fn shows(desk: Desk, key: Str) -> Casebook? {
  if desk.drafts.get(key) is some(draft) { draft.book } else { desk.stored.filed(key) }
}

// What the tab shows, which is also what it saves.
pub fn Desk.shown(self) -> Shelf {
  claim every key: Text { result.filed(key) == shows(self, key) }

  // A yard with no draft is written back as it was read, whether it's damaged or not.
  claim every key, entry in @stored.entries { @drafts.has(key) or result.entries.get(key) == entry }

  // Nor does a move erase the damaged work that it replaces.
  claim every written in @stored.unread { result.unread.has(written) }
  claim every key, draft in @drafts {
    if @stored.entries.get(key) is some(entry) {
      result.unread.has(entry.text) or (entry.book is some(book) and book.belongs_to(draft.puzzle))
    }
  }

  var shelf = copy @stored
  for _, draft in @drafts {
    invariant every key, _ in _rest { shelf.entries.get(key) == @stored.entries.get(key) }

    shelf.put(draft.yard, draft.puzzle, draft.book)
  }

  shelf
}

pub fn Desk.is_saved(self) -> Bool {
  claim if result {
    every key: Text { shows(self, key) == @stored.filed(key) }
  }

  @drafts.is_empty()
}

// Every move is filed here, so none can undo the player's work, however its book was made.
pub fn Desk.file(edit self, yard: Yard, puzzle: Puzzle, take changed: Casebook) {
  require changed.belongs_to(puzzle) and changed.follows(@shown().book(yard, puzzle))
  claim shows(self, yard.key()) == old changed and changes_only(yard, old self, self)

  @put(yard, puzzle, changed)
}

pub fn Desk.erase(edit self, yard: Yard, puzzle: Puzzle) {
  claim changes_only(yard, old self, self)

  @put(yard, puzzle, Casebook(puzzle.size()))
}

spec fn changes_only(yard: Yard, before: Desk, after: Desk) -> Bool {
  identical(after.stored, before.stored)
    and every key: Text { key == yard.key() or shows(after, key) == shows(before, key) }
}

fn Desk.put(edit self, yard: Yard, puzzle: Puzzle, take book: Casebook) {
  draft = Draft { yard, puzzle, book, base: @stored.book(yard, puzzle) }
  if draft.is_in(@stored) {
    @drafts.retain((key, _) => key != yard.key())
  } else {
    @drafts[yard.key()] = draft
  }
}

// Takes in what's in storage now, and gives the yards in which that cost this tab some moves.
pub fn Desk.catch_up(edit self, newest: Shelf) -> List<Yard> {
  claim identical(@stored, newest)

  // No move goes without a word.
  claim every key, draft in old @drafts {
    @drafts.get(key) == draft or draft.is_in(newest) or result.has(draft.yard)
  }

  // A move is only lost to work that was saved in its own yard meanwhile.
  claim every key, draft in old @drafts {
    saved = newest.filed(draft.yard.key())
    if saved is none or saved == draft.base { @drafts.get(key) == draft or draft.is_in(newest) }
  }

  // The next save can't undo what another tab has saved.
  claim every _, draft in @drafts {
    if newest.filed(draft.yard.key()) is some(saved) and saved.belongs_to(draft.puzzle) {
      saved == draft.base
    }
  }

  @stored = newest
  var lost = List<Yard>(), kept = Map<Text, Draft>()
  for key, draft in @drafts {
    if draft.is_in(newest) { continue }
    if draft.is_overtaken(newest) { lost.push(draft.yard) } else { kept[key] = draft }
  }

  @drafts = kept
  lost
}
