// Every yard's saved work, as it's read from an archive and written back to one.
import json { RawJson }
import ./archive { Archive, Entry }
import ./casebook { Casebook }
import ./puzzle { Puzzle }
import ./yards { Yard }

pub type Shelf {
  // These four are the archive's, with each book read into an entry.
  pub readonly entries: Map<Text, Entry> = Map(),
  last_key: Text = "",
  pub readonly replaced: List<RawJson> = [],
  was_garbled: Bool = false,

  // The whole text that it was read from, if that wouldn't be written back just as it was. It has
  // to be copied to another key before a save goes over it.
  pub readonly backup: Text? = none,
}

pub fn Shelf.empty() -> Shelf { Shelf {} }

pub fn Shelf.parse(text: Str) -> Shelf {
  claim result.text() == text or result.backup == text

  var shelf = from_archive(archive.decode<Archive>(text) else archive.salvage(text))
  if shelf.text() != text { shelf.backup = text }
  shelf
}

pub fn Shelf.text(self) -> Text { json.encode(@to_archive()) }

fn from_archive(saved: Archive) -> Shelf {
  claim every key, text in saved.books { result.entries.get(key)?.text == text }
  claim result.replaced == saved.replaced

  var entries = Map<Text, Entry>()
  for key, text in saved.books { entries[key] = Entry.read(text) }
  Shelf {
    entries,
    last_key: saved.last_key,
    replaced: saved.replaced,
    was_garbled: saved.was_garbled,
  }
}

fn Shelf.to_archive(self) -> Archive {
  claim every key, entry in @entries { result.books.get(key) == entry.text }
  claim result.replaced == @replaced

  var books = Map<Text, RawJson>()
  for key, entry in @entries { books[key] = entry.text }
  Archive { books, last_key: @last_key, replaced: @replaced, was_garbled: @was_garbled }
}

pub fn Shelf.last_yard(self) -> Yard? { yards.from_key(@last_key) }

// The shelf as it is once it's been saved from this yard.
pub fn Shelf.saved_from(take self, yard: Yard) -> Shelf {
  claim identical(result.entries, old @entries) and result.replaced == old @replaced

  Shelf { ..self, last_key: yard.key(), backup: none }
}

// The book that's filed under this key, if there's one that can be read.
pub fn Shelf.filed(self, key: Str) -> Casebook? { (try @entries.get(key)).book }

// The work that's filed for this yard, if there's any that fits it.
pub fn Shelf.work(self, yard: Yard, puzzle: Puzzle) -> Casebook? {
  book = try @filed(yard.key())
  if book.belongs_to(puzzle) { book } else { none }
}

pub fn Shelf.book(self, yard: Yard, puzzle: Puzzle) -> Casebook {
  claim result.belongs_to(puzzle)
  claim if @filed(yard.key()) is some(saved_book) and saved_book.belongs_to(puzzle) {
    result == saved_book
  }

  @work(yard, puzzle) else Casebook(puzzle.size())
}

pub fn Shelf.is_damaged(self, yard: Yard, puzzle: Puzzle) -> Bool {
  @entries.has(yard.key()) and @work(yard, puzzle) is none
}

// Whether there was saved work, and none of it can be used. The open yard is tried first, since any
// other wild one has to be made up again.
pub fn Shelf.is_all_damaged(self, open: Yard, puzzle: Puzzle) -> Bool {
  if @work(open, puzzle) is not none { return false }
  if @entries.is_empty() { return @was_garbled }
  not @entries.any((key, entry) => {
    entry.book is some(book)
      and yards.from_key(key) is some(yard)
      and book.belongs_to(yard.puzzle())
  })
}

// Files this as the yard's book. If what was there is damaged, its text is kept.
pub fn Shelf.put(edit self, yard: Yard, puzzle: Puzzle, book: Casebook) {
  if @entries.get(yard.key()) is some(entry) and @is_damaged(yard, puzzle) {
    @replaced.push(entry.text)
  }

  @entries[yard.key()] = Entry.holding(book)
}

// The wild yards in which the player has done something, with the one that was begun last first.
pub fn Shelf.wild_yards(self) -> List<Yard> {
  // A wild yard can't be found in any other way, so one that's left out is as good as erased.
  claim every key, _ in @entries {
    if yards.from_key(key) is some(yard) and yard is :wild(_, _) { result.has(yard) }
  }

  @entries.keys().filter_map(key => yards.from_key(key)).filter(it => it is :wild(_, _)).reversed()
}
