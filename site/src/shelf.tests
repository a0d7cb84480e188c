import test_tabs { BrowserTab, css, open_tab }
import ./playing { Silence, choose, notices, skim_trial, title, trials }
import ./sound/speaker { Speaker }

with test_tabs, Speaker = Silence {}

fn moves_lost(yard: Str) -> Text {
  "Some moves were lost in {yard}, because another tab saved its work there first."
}

// First Snow has a trial that's saved, and one that isn't. There's room again.
fn with_unsaved_trial() -> BrowserTab {
  tab = open_tab("/?yard=first_snow")
  skim_trial(tab, "S...")
  expect not tab.is_visible("Not saved")
  tab.set_storage_full(true)
  skim_trial(tab, ".S..")
  tab.set_storage_full(false)
  tab
}

test "once there's room, the next move saves all that's shown, and keeps another tab's work" {
  tab = with_unsaved_trial()
  skim_trial(open_tab("/?yard=two_sleds"), "S.....")
  skim_trial(tab, "SS..")
  expect not tab.is_visible("Not saved") and notices(tab).is_empty()
  skim_trial(tab, "S.S.")
  tab.reload()
  expect trials(tab) == "A B AB AC"
  tab.visit("/?yard=two_sleds")
  expect trials(tab) == "A"
}

test "if another tab has saved in the same yard, its work wins, and saving goes on" {
  tab = with_unsaved_trial()
  skim_trial(open_tab("/?yard=first_snow"), "SS..")
  expect notices(tab) == [moves_lost("First Snow")] and not tab.is_visible("Not saved")
  skim_trial(tab, "S.S.")
  expect notices(tab) == [moves_lost("First Snow")]
  tab.click("Dismiss")
  expect notices(tab).is_empty()
  tab.reload()
  expect trials(tab) == "A AB AC"
}

test "there's no dismissing that a move isn't saved" {
  tab = with_unsaved_trial()
  tab.press("escape")
  expect tab.is_visible("Not saved") and tab.count(css("[role=alert] button")) == 0
}

// With two of each, the tabs often meet in a yard. A move with no starter is starting over.
type Either = Int where 0 <= it <= 1
type Starter = Int where 0 <= it <= 2
data Move { tab: Either, yard: Either, starter: Starter?, has_room: Bool }
type Moves = List<Move> where it.size <= 8

const titles: List<Text> = ["First Snow", "Two Sleds"]

fn make(tab: BrowserTab, move: Move) {
  if title(tab) != titles[move.yard] { choose(tab, titles[move.yard]) }
  if move.starter is some(dog) { return skim_trial(tab, ".".repeat(dog) + "S") }
  choose(tab, "Start {titles[move.yard]} over")
  tab.click("Erase")
}

// Plays these moves in two tabs, beside a model in which a yard's work is a list of initials.
fn expect_as_modeled(moves: [Move]) {
  tabs = [open_tab("/"), open_tab("/")]
  var stored: List<List<Text>> = [["D"], ["D"]]
  for yard in titles {
    choose(tabs[0], yard)
    skim_trial(tabs[0], "...S")
  }

  var shown = [copy stored, copy stored]
  for move in moves {
    (here, there) = (move.tab, 1 - move.tab)
    for tab in tabs { tab.set_storage_full(not move.has_room) }
    make(tabs[here], move)
    if move.starter is some(dog) {
      letter = "ABC"[dog..dog + 1]
      if not shown[here][move.yard].has(letter) { shown[here][move.yard].push(letter) }
    } else {
      shown[here][move.yard] = []
    }

    var losses = List<Text>()
    for yard in 0..2 {
      if not move.has_room or shown[here][yard] == stored[yard] { continue }
      if shown[there][yard] != stored[yard] and shown[there][yard] != shown[here][yard] {
        losses.push(moves_lost(titles[yard]))
      }

      stored[yard] = shown[here][yard]
      shown[there][yard] = shown[here][yard]
    }

    expect notices(tabs[here]).is_empty() and notices(tabs[there]).sorted() == losses
    if not losses.is_empty() { tabs[there].click("Dismiss") }
    for at, tab in tabs {
      expect tab.is_visible("Not saved") == (shown[at] != stored)
      expect trials(tab) == shown[at][if title(tab) == titles[0] { 0 } else { 1 }].join(" ")
    }
  }

  tabs[0].reload()
  for yard in 0..2 {
    choose(tabs[0], titles[yard])
    expect trials(tabs[0]) == stored[yard].join(" ")
  }
}

test "whatever two tabs do as room comes and goes, each move is saved or said not to be" (
  moves: Moves,
) {
  set_time_limit(5m)
  expect_as_modeled(moves)
}
