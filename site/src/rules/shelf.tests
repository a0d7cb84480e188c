import ./desk { Desk }
import ./trial { Trial }

// Two of these have the same number of dogs, so one's book would fit the other.
fn sample_yards() -> List<Yard> { [:trail(:first_snow), :trail(:two_sleds), :wild(:small, 7)] }

fn sample_book(at: Size, size: Size) -> Casebook {
  var book = Casebook(size)
  book.record(Trial.starting([at], size))
  book.toggle_friend(at, 3)
  book
}

// Saves the three yards, changes one's text, and expects the others to read as they were saved.
fn expect_others_spared(victim: Size, puzzles: [Puzzle], spoil: fn(Str) -> Text) {
  var members = List<Text>()
  for at, yard in sample_yards() {
    text = json.encode(sample_book(at, yard.size()))
    members.push("\"{yard.key()}\":{if at == victim { spoil(text) } else { text }}")
  }

  shelf = Shelf.parse(`{"books":{` + members.join(",") + `},"last_key":"two_sleds"}`)
  for at, yard in sample_yards() {
    if at != victim {
      expect shelf.book(yard, puzzles[at]) == sample_book(at, yard.size())
    }
  }

  expect shelf.last_yard() == :trail(:two_sleds)
}

const sample_puzzles: List<Puzzle> = sample_yards().map(yard => yard.puzzle())

type Victim = Int where 0 <= it <= 2

test "whatever takes the place of part of one yard's text, the others lose nothing" (
  victim: Victim,
  from: u16,
  length: u16,
  junk: Text,
) {
  expect_others_spared(victim, sample_puzzles, text => {
    start = Int(from) % text.size
    text[..start] + junk + text[min(start + Int(length), text.size)..]
  })
}

test "nor do they if one mark is added, dropped or changed, anywhere in it" {
  victim = each(0..3)
  size = json.encode(sample_book(victim, sample_yards()[victim].size())).size
  for at in 0..size {
    for mark in ["", "\{", "}", "[", "]", "\"", "\\", ",", ":", "0", "é"] {
      for dropped in 0..=1 {
        expect_others_spared(
          victim,
          sample_puzzles,
          text => text[..at] + mark + text[at + dropped..],
        )
      }
    }
  }
}

// A book that has lost its last brace runs on into the books after it.
test "damage that's been salvaged once can't bring back an old copy of another yard's book" {
  (first, second) = (sample_yards()[0], sample_yards()[1])
  unclosed = json.encode(sample_book(0, 4)).strip_suffix("}") else panic("a book is an object")
  books = `"first_snow":` + unclosed + `,"two_sleds":` + json.encode(sample_book(1, 6))
  var desk = Desk(Shelf.parse(`{"books":{` + books + "}}"))
  desk.erase(first, sample_puzzles[0])
  desk.erase(second, sample_puzzles[1])
  expect Shelf.parse(desk.shown().text() + "!").book(second, sample_puzzles[1]) == Casebook(6)
}
