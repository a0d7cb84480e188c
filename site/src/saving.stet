// Keeps the player's casebooks in the browser's storage. A move, such as a trial, goes this way:
//
// 1. `catch_up` reads the storage, in case another tab has saved. The text there is an Archive
//    (rules/archive.stet), which is read into a Shelf (rules/shelf.stet), with an Entry for each
//    yard.
// 2. `change` makes the move on a copy of the yard's Casebook, and files that with this tab's Desk
//    (rules/desk.stet). The desk checks that it undoes nothing, and holds it as a Draft.
// 3. `Desk.shown` lays the drafts over the stored shelf, and that's what the page shows.
// 4. `save` writes that shelf as an archive, and begins a clear desk with it. If there's no room,
//    the drafts stay, and the page says "Not saved". They go with the next save, unless step 1 has
//    found another tab's work in the same yard by then.
//
// This isn't a storage.slot, since one that has failed to save can't be merged with what another
// tab saves next.
import storage
import ./rules/casebook { Casebook }
import ./rules/desk { Desk }
import ./rules/puzzle { Puzzle }
import ./rules/shelf { Shelf }
import ./rules/yards { Yard }

// Players' browsers have work under these keys, so they can't be renamed.
const storage_key = "casebooks"
const backup_key = "casebooks.unread"

// The text that this tab last read or wrote.
var seen = Storage.get(:local, storage_key)
var desk = Desk(parse(@seen))

// The yards in which another tab's work has displaced moves that weren't saved.
pub var lost_in = List<Yard>()

live other_tabs = storage.watch(storage_key, on.outside_change: catch_up())
live shown = @desk.shown()

pub live is_saved = @desk.is_saved()
pub live last_yard = @shown.last_yard()
pub live wild_yards = @shown.wild_yards()

pub fn book(yard: Yard, puzzle: Puzzle) -> Casebook { @shown.book(yard, puzzle) }

pub fn is_damaged(yard: Yard, puzzle: Puzzle) -> Bool { @shown.is_damaged(yard, puzzle) }

pub fn is_all_damaged(open: Yard, puzzle: Puzzle) -> Bool { @shown.is_all_damaged(open, puzzle) }

// Notes that this yard is the one to come back to, which saves any drafts too.
pub fn bookmark(yard: Yard) {
  catch_up()
  save(yard)
}

pub fn change<R: Owned>(yard: Yard, puzzle: Puzzle, make_change: pure fn(edit Casebook) -> R) -> R {
  move_in(yard, () => {
    var changed = book(yard, puzzle)
    outcome = make_change(edit changed)
    @desk.file(yard, puzzle, changed)
    outcome
  })
}

pub fn erase(yard: Yard, puzzle: Puzzle) { move_in(yard, () => @desk.erase(yard, puzzle)) }

// A move is made on the newest saved work, so it doesn't undo what another tab has done.
fn move_in<R: Owned>(yard: Yard, make_move: fn() -> R) -> R {
  catch_up()
  outcome = make_move()
  save(yard)
  outcome
}

pub fn dismiss_loss(yard: Yard) { @lost_in.retain(other => other != yard) }

fn parse(text: Text?) -> Shelf { Shelf.parse(text else return Shelf.empty()) }

fn catch_up() {
  text = Storage.get(:local, storage_key)
  if text == @seen { return }
  for yard in @desk.catch_up(parse(text)) {
    if not @lost_in.has(yard) { @lost_in.push(yard) }
  }

  @seen = text
}

fn save(last_open: Yard) {
  if @shown.backup is some(old_text) and not back_up(old_text) { return }
  shelf = @shown.saved_from(last_open)
  text = shelf.text()
  if not Storage.set(:local, storage_key, text) { return }
  @seen = text
  @desk = Desk(shelf)
}

// Keeps a copy under a key of its own, and gives false if there's no room.
fn back_up(text: Str) -> Bool {
  var key: Text = backup_key, count = 1
  while Storage.get(:local, key) is some(kept) {
    if kept == text { return true }
    count += 1
    key = "{backup_key}.{count}"
  }

  Storage.set(:local, key, text)
}
