// Moves that can't be saved, because the storage is full or blocked.
import random
import test_tabs { BrowserTab, css, open_tab }
import ../playing {
  Silence, choose, draw, entries, notices, run_trial, skim_trial, start_yard_over, title, trials,
}
import ../sound/speaker { Speaker }

with test_tabs, Speaker = Silence {}

fn moves_lost(yard: Str) -> Text {
  "Some moves were lost in {yard}, because another tab saved its work there first."
}

// First Snow has a trial that's saved, and one that isn't. There's room again.
fn with_unsaved_trial() -> BrowserTab {
  tab = open_tab("/?yard=first_snow")
  skim_trial(tab, "S...")
  expect not tab.is_visible("Not saved")
  tab.set_storage_full(true)
  skim_trial(tab, ".S..")
  tab.set_storage_full(false)
  tab
}

test "the game goes on when the browser can't save" {
  tab = open_tab("/")
  tab.set_storage_full(true)
  run_trial(tab, "S...")
  run_trial(tab, ".S..")
  expect entries(tab) == ["stayed quiet", "started", "stayed quiet", "stayed quiet"]
  expect tab.is_visible("Trial 2 of 2")
}

test "once there's room, the next move saves all that's shown, and keeps another tab's work" {
  tab = with_unsaved_trial()
  skim_trial(open_tab("/?yard=two_sleds"), "S.....")
  skim_trial(tab, "SS..")
  expect not tab.is_visible("Not saved") and notices(tab).is_empty()
  skim_trial(tab, "S.S.")
  tab.reload()
  expect trials(tab) == "A B AB AC"
  tab.visit("/?yard=two_sleds")
  expect trials(tab) == "A"
}

test "if another tab has saved in the same yard, its work wins, and saving goes on" {
  tab = with_unsaved_trial()
  skim_trial(open_tab("/?yard=first_snow"), "SS..")
  expect notices(tab) == [moves_lost("First Snow")] and not tab.is_visible("Not saved")
  skim_trial(tab, "S.S.")
  expect notices(tab) == [moves_lost("First Snow")]
  tab.click("Dismiss")
  expect notices(tab).is_empty()
  tab.reload()
  expect trials(tab) == "A AB AC"
}

test "opening a yard saves what couldn't be saved before" {
  tab = open_tab("/")
  tab.set_storage_full(true)
  skim_trial(tab, "S...")
  tab.set_storage_full(false)
  expect tab.is_visible("Not saved")
  choose(tab, "Two Sleds")
  expect not tab.is_visible("Not saved")
  tab.visit("/")
  expect title(tab) == "Two Sleds"
  choose(tab, "First Snow")
  expect trials(tab) == "A"
}

test "each yard that loses moves has its own message, and one that's spared keeps them" {
  tab = open_tab("/")
  tab.set_storage_full(true)
  for yard in ["First Snow", "Two Sleds", "The Gossip"] {
    choose(tab, yard)
    skim_trial(tab, "S")
  }

  tab.set_storage_full(false)
  other = open_tab("/")
  for yard in ["First Snow", "Two Sleds"] {
    choose(other, yard)
    skim_trial(other, ".S")
  }

  expect notices(tab) == [moves_lost("First Snow"), moves_lost("Two Sleds")]
  expect tab.is_visible("Not saved")
  tab.click(css(".warnings > div:first-child button"))
  expect notices(tab) == [moves_lost("Two Sleds")]
  skim_trial(tab, ".S")
  expect not tab.is_visible("Not saved")
  tab.reload()
  for (yard, starters) in [("First Snow", "B"), ("Two Sleds", "B"), ("The Gossip", "A B")] {
    choose(tab, yard)
    expect trials(tab) == starters
  }
}

test "there's no dismissing that a move isn't saved" {
  tab = with_unsaved_trial()
  tab.press("escape")
  expect tab.is_visible("Not saved") and tab.count(css("[role=alert] button")) == 0
}

// With two tabs and two yards, the tabs often meet. A move with no starter is starting over.
data Move { tab: Int, yard: Int, starter: Int?, has_room: Bool }

const titles: List<Text> = ["First Snow", "Two Sleds"]

fn make(tab: BrowserTab, move: Move) {
  if title(tab) != titles[move.yard] { choose(tab, titles[move.yard]) }
  if move.starter is some(dog) { return skim_trial(tab, ".".repeat(dog) + "S") }
  start_yard_over(tab, titles[move.yard])
}

// Plays these moves in two tabs, beside a model in which a yard's work is a list of initials.
fn expect_as_modeled(moves: [Move]) {
  tabs = [open_tab("/"), open_tab("/")]
  var stored: List<List<Text>> = [["D"], ["D"]]
  for yard in titles {
    choose(tabs[0], yard)
    skim_trial(tabs[0], "...S")
  }

  var showing = [copy stored, copy stored]
  for move in moves {
    (here, there) = (move.tab, 1 - move.tab)
    for tab in tabs { tab.set_storage_full(not move.has_room) }
    make(tabs[here], move)
    if move.starter is some(dog) {
      letter = "ABC"[dog..dog + 1]
      if not showing[here][move.yard].has(letter) { showing[here][move.yard].push(letter) }
    } else {
      showing[here][move.yard] = []
    }

    var losses = List<Text>()
    for yard in 0..2 {
      if not move.has_room or showing[here][yard] == stored[yard] { continue }
      if showing[there][yard] != stored[yard] and showing[there][yard] != showing[here][yard] {
        losses.push(moves_lost(titles[yard]))
      }

      stored[yard] = showing[here][yard]
      showing[there][yard] = showing[here][yard]
    }

    expect notices(tabs[here]).is_empty() and notices(tabs[there]).sorted() == losses
    if not losses.is_empty() { tabs[there].click("Dismiss") }
    for at, tab in tabs {
      expect tab.is_visible("Not saved") == (showing[at] != stored)
      expect trials(tab) == showing[at][if title(tab) == titles[0] { 0 } else { 1 }].join(" ")
    }
  }

  tabs[0].reload()
  for yard in 0..2 {
    choose(tabs[0], titles[yard])
    expect trials(tabs[0]) == stored[yard].join(" ")
  }
}

// A run takes seconds, so this draws a few long games in place of hundreds of short ones.
test "whatever two tabs do as room comes and goes, each move is saved or said not to be" {
  set_time_limit(2m)
  var dice = random.new(each(0..8)), moves = List<Move>()
  for _ in 0..20 {
    (tab, yard, dog) = (dice.below(2), dice.below(2), dice.below(4))
    moves.push(Move {
      tab,
      yard,
      starter: if dog < 3 { dog } else { none },
      has_room: dice.below(2) == 0,
    })
  }

  expect_as_modeled(moves)
}

test "a tab that missed another's save catches up before it saves" {
  tab = open_tab("/?yard=first_snow")
  other = open_tab("/?yard=first_snow", browser: "other")
  tab.set_storage_full(true)
  skim_trial(tab, ".S..")
  choose(tab, "Two Sleds")
  skim_trial(tab, "S.....")
  tab.set_storage_full(false)
  skim_trial(other, "S...")
  tab.store(:local, "casebooks", other.stored(:local, "casebooks"), is_heard: false)
  skim_trial(tab, ".S....")
  expect notices(tab) == [moves_lost("First Snow")]
  tab.reload()
  expect trials(tab) == "A B"
  choose(tab, "First Snow")
  expect trials(tab) == "A"
}

test "clearing the storage to make room loses no move that wasn't saved" {
  tab = with_unsaved_trial()
  tab.store(:local, "casebooks", none)
  expect tab.is_visible("Not saved") and notices(tab).is_empty()
  skim_trial(tab, "SS..")
  tab.reload()
  expect trials(tab) == "A B AB"
}

test "“Not saved” is in sight from the foot of the page, and covers nothing" {
  (width, height) = each((360, 640), (1280, 600))
  tab = open_tab("/?yard=long_night")
  tab.resize(width, height)
  before = tab.bounding_box(css(".pack"))
  tab.set_storage_full(true)
  draw(tab, "BA")
  words = tab.bounding_box(css(".unsaved b"))
  expect words.y >= 0.0 and words.y + words.height <= F64(height)
  strip = tab.bounding_box(css(".unsaved"))
  expect tab.bounding_boxes(css(".masthead, .panel")).all(box => box.x >= strip.x + strip.width)
  after = tab.bounding_box(css(".pack"))
  expect (after.width, after.height) == (before.width, before.height)
}
