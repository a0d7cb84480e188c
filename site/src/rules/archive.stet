// The text that's kept in storage. Each book stays as text here, so that it's read by itself.
import json { Json, RawJson }
import ./casebook { Casebook }
import ./yards

pub data Archive {
  // Each book is filed under its yard's key.
  books: Map<Text, RawJson> = Map(),
  last_key: Text = "",

  // The damaged books that moves have since replaced.
  replaced: List<RawJson> = [],

  // Whether this began as what could be picked out of a text that wasn't an archive.
  was_garbled: Bool = false,
}

// Saves that players already have call the replaced books "unread".
pub Archive is Json {
  omits_defaults = true
  replaced as "unread"
}

// One yard's saved text, and the book that's in it, if that can be read. The text is what's written
// back, so damage is kept, and a save only has to encode the books that have changed. Each is made
// from the other, by one of the two functions below, and neither can then be changed.
pub type Entry { pub readonly text: RawJson, pub readonly book: Casebook? }

pub fn Entry.read(text: RawJson) -> Entry { Entry { text, book: decode<Casebook>(text.text()) } }

pub fn Entry.holding(book: Casebook) -> Entry {
  claim result.book == book and json.spells(result.text.text(), book)

  Entry { text: json.encode_raw(book), book }
}

// This refuses a field that it doesn't know, which would otherwise be dropped without a word.
pub fn decode<T: Json + Owned>(text: Str) -> T? {
  json.decode_saved<T>(text) catch _ { return none }
}

// One stray mark in one book is enough to garble the whole text. But no book has a yard's key in
// it, so each can still be found by its own.
pub fn salvage(text: Str) -> Archive {
  var found = Archive { was_garbled: true }, end = -1
  for word in text.split('"') {
    end += word.size + 1
    value =
      text[end..].strip_prefix("\"")?.trim_start().strip_prefix(":")?.trim_start() else continue
    if word == "last_key" {
      found.last_key = (value.strip_prefix("\"") else "").cut('"').0
    }

    if yards.from_key(word) is not none {
      // A book that can't be read may have run on into others, so a null stands for it.
      found.books[word] = json.encode_raw(decode<Casebook>(first_object(value)))
    }
  }

  found
}

// The text up to the brace that closes its first, or nothing if it doesn't begin with such a pair.
fn first_object(text: Str) -> Str {
  if not text.starts_with("\{") { return "" }
  var depth = 0
  for at, byte in text.bytes {
    if byte == '{' { depth += 1 }
    if byte == '}' { depth -= 1 }
    if depth == 0 { return text[..at + 1] }
  }

  ""
}
