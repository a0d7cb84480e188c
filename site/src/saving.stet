// The player's casebooks, which are kept in the browser.
//
// This isn't a storage.slot, since one that has failed to save can't be merged with what another
// tab saves next.
import storage
import ./rules/casebook { Casebook }
import ./rules/desk { Desk }
import ./rules/puzzle { Puzzle }
import ./rules/shelf { Shelf }
import ./rules/yards { Yard }

const storage_key = "casebooks"

// The text that this tab last read or wrote.
var seen = Storage.get(:local, storage_key)
var desk = Desk(parse(@seen))

// The yards in which another tab's work has displaced moves that weren't saved.
pub var lost_in = List<Yard>()

// Whether a move has been made in this tab, saved or not.
pub var has_moved = false

live other_tabs = storage.watch(storage_key, on.outside_change: catch_up())
live shown = @desk.shown()

pub live is_saved = @desk.is_saved()
pub live last_yard = @shown.last_yard()
pub live wild_yards = @shown.wild_yards()

pub fn book(yard: Yard, puzzle: Puzzle) -> Casebook { @shown.book(yard, puzzle) }

pub fn is_damaged(yard: Yard, puzzle: Puzzle) -> Bool { @shown.is_damaged(yard, puzzle) }

pub fn is_all_damaged(open: Yard, puzzle: Puzzle) -> Bool { @shown.is_all_damaged(open, puzzle) }

pub fn bookmark(yard: Yard) {
  catch_up()
  save(yard)
}

// The change is made to the newest saved book, so it doesn't undo what another tab has done.
pub fn change<R: Owned>(yard: Yard, puzzle: Puzzle, make_change: pure fn(edit Casebook) -> R) -> R {
  catch_up()
  var changed = book(yard, puzzle)
  outcome = make_change(edit changed)
  @desk.file(yard, puzzle, changed)
  @has_moved = true
  save(yard)
  outcome
}

pub fn erase(yard: Yard, puzzle: Puzzle) {
  catch_up()
  @desk.erase(yard, puzzle)
  @has_moved = true
  save(yard)
}

pub fn dismiss_loss(yard: Yard) { @lost_in.retain(other => other != yard) }

fn parse(text: Text?) -> Shelf { Shelf.parse(text else return Shelf.empty()) }

fn catch_up() {
  text = Storage.get(:local, storage_key)
  if text == @seen { return }
  for yard in @desk.catch_up(parse(text)) {
    if not @lost_in.has(yard) { @lost_in.push(yard) }
  }

  @seen = text
}

// If there's no room, the drafts stay on the desk for the next try.
fn save(last_open: Yard) {
  if @shown.original is some(original) and not set_aside(original) { return }
  shelf = @shown.saved_from(last_open)
  text = shelf.text()
  if not Storage.set(:local, storage_key, text) { return }
  @seen = text
  @desk = Desk(shelf)
}

// Keeps a copy under a key of its own, and gives false if there's no room.
fn set_aside(text: Str) -> Bool {
  var key = "{storage_key}.unread", count = 1
  while Storage.get(:local, key) is some(kept) {
    if kept == text { return true }
    count += 1
    key = "{storage_key}.unread.{count}"
  }

  Storage.set(:local, key, text)
}
