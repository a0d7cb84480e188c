// Saved work that can't be read, or doesn't fit its yard.
import test_tabs { BrowserTab, css, open_blank_tab, open_tab }
import ../playing {
  Silence, choose, entries, notices, run_trial, saved_text, skim_trial, solve_it_takes_two,
  star_count, title, trials,
}
import ../sound/speaker { Speaker }

with test_tabs, Speaker = Silence {}

const first_snow_unread = "Your saved work for First Snow couldn't be read."
const all_unread = "Your saved work couldn't be read."

// What's saved for First Snow after one trial, with the siren for Aspen.
const blank_ear = `{"friends":[],"threshold":1}`

const sound_book = `{"map":[`
  + [blank_ear; 4].join(",")
  + `],`
  + `"trials":[{"roles":["siren","listening","listening","listening"]}],`
  + `"failed_checks":0,"is_confirmed":false,"hints":[]}`

fn is_in_storage(tab: BrowserTab, text: Str) -> Bool {
  tab.stored_keys(:local).any(key => (tab.stored(:local, key) else "").contains(text))
}

// Puts this in place of First Snow's sound book, and reloads.
fn damage(tab: BrowserTab, book: Str) {
  expect saved_text(tab).contains(sound_book)
  tab.store(:local, "casebooks", saved_text(tab).replace(sound_book, book), is_heard: false)
  tab.reload()
}

test "a damaged yard starts empty and says so, and costs no other yard" {
  book = each(
    sound_book.replace(`1}],`, `0}],`),
    "7",
    sound_book.replace(`[` + blank_ear + ",", "[ "),
    sound_book.replace("trials", "trails"),
    sound_book.replace(`1}],`, `oops`),
  )
  tab = open_blank_tab()
  solve_it_takes_two(tab)
  choose(tab, "First Snow")
  skim_trial(tab, "S...")
  damage(tab, book)
  expect trials(tab) == "" and notices(tab) == [first_snow_unread]
  choose(tab, "It Takes Two")
  expect star_count(tab) == 3 and notices(tab).is_empty()
  skim_trial(tab, "S....")
  choose(tab, "First Snow")
  tab.reload()
  expect notices(tab) == [first_snow_unread]
  skim_trial(tab, ".S..")
  expect notices(tab).is_empty()
  tab.reload()
  expect trials(tab) == "B" and notices(tab).is_empty()
  choose(tab, "It Takes Two")
  expect star_count(tab) == 3 and trials(tab) == "D A" and is_in_storage(tab, book)
}

test "if nothing can be read, the page says so until the first move, and keeps the text" {
  text = each(`{"bo`, "", "7", `{"books":[]}`, `{"books":null}`, "null")
  tab = open_tab("/")
  expect notices(tab).is_empty()
  skim_trial(tab, "S...")
  tab.store(:local, "casebooks", text, is_heard: false)
  tab.reload()
  expect trials(tab) == "" and notices(tab) == [all_unread]
  choose(tab, "Two Sleds")
  tab.visit("/")
  expect title(tab) == "Two Sleds" and notices(tab) == [all_unread]
  skim_trial(tab, ".S....")
  expect notices(tab).is_empty()
  tab.reload()
  expect trials(tab) == "B" and notices(tab).is_empty()
  expect tab.stored(:local, "casebooks.unread") == text
}

test "if the only yard with work is damaged, both are said" {
  tab = open_tab("/")
  skim_trial(tab, "S...")
  damage(tab, "7")
  expect notices(tab) == [all_unread, first_snow_unread]
  choose(tab, "Two Sleds")
  expect notices(tab) == [all_unread]
  skim_trial(tab, "S.....")
  choose(tab, "First Snow")
  expect notices(tab) == [first_snow_unread]
}

test "later damage doesn't take the place of earlier damage in storage" {
  tab = open_tab("/")
  for text in [`{"bo`, `{"boo!`] {
    tab.store(:local, "casebooks", text)
    skim_trial(tab, "S...")
  }

  for book in ["71", "72"] {
    damage(tab, book)
    skim_trial(tab, "S...")
  }

  for text in [`{"bo`, `{"boo!`, "71", "72"] { expect is_in_storage(tab, text) }
  expect tab.stored(:local, "casebooks.unread") == `{"bo`
  expect tab.stored(:local, "casebooks.unread.2") == `{"boo!`
  expect saved_text(tab).contains(`"unread":[71,72]`)
}

test "damaged text outlasts a move that couldn't be saved" {
  (text, part) = each((`{"bo`, `{"bo`), (`{"books":{"first_snow":71}}`, "71"))
  tab = open_tab("/")
  tab.store(:local, "casebooks", text)
  tab.set_storage_full(true)
  skim_trial(tab, "S...")
  expect notices(tab).is_empty() and tab.is_visible("Not saved") and saved_text(tab) == text
  tab.set_storage_full(false)
  skim_trial(tab, ".S..")
  tab.reload()
  expect trials(tab) == "A B" and is_in_storage(tab, part)
}

test "a damaged wild yard is still listed, and says so in its own name" {
  tab = open_blank_tab()
  tab.store(:local, "casebooks", `{"books":{"small-7":7,"first_snow":` + sound_book + "}}")
  tab.visit("/")
  expect trials(tab) == "A" and tab.count(css(".warnings > *")) == 0
  choose(tab, "Wild Yard 7")
  expect notices(tab) == ["Your saved work for Wild Yard 7 couldn't be read."]
}

test "saved work that doesn't fit the yard is ignored" {
  tab = open_blank_tab()
  book = each(`{"map": []}`, `{"map": [{}, {}, {}, {}], "is_confirmed": true}`, "7")
  tab.store(:local, "casebooks", `{"books": {"first_snow": ` + book + "}}")
  tab.visit("/")
  run_trial(tab, "S...")
  expect entries(tab).size == 4 and tab.count(css(".earned")) == 0
}
