import test_tabs { BrowserTab, css, open_tab, wait }
import ./playing {
  Silence, choose, commentary, draw, entries, first_hint, hint_count, hint_shown, map_first_snow,
  next_hint, set_up, skim_trial, star_count, start_yard_over, summary, turn_to,
}
import ./sound/speaker { Speaker }

with test_tabs, Speaker = Silence {}

const first_question = "Will Aspen join on beat 1? Explanations: 1 yes, 2 no."

type Change = map_here | map_elsewhere | setup | yard | trial_elsewhere | erased_elsewhere

test "a change withdraws a hint, and undoing the change doesn't bring it back" {
  (tab, other) = (open_tab("/"), open_tab("/"))
  expect first_hint(tab) == first_question
  change = Change.all[each(0..Change.all.size)]
  for yard in ["Two Sleds", "First Snow"] {
    match change {
      :map_here => draw(tab, "AD")
      :map_elsewhere => draw(other, "AD")
      :setup => tab.click("Take Denali indoors")
      :yard => choose(tab, yard)
      :trial_elsewhere => skim_trial(other, ".S..")
      :erased_elsewhere => start_yard_over(other, "First Snow")
    }

    expect hint_shown(tab) == ""
  }
}

test "a hint stands while the player looks around, or takes one in another tab" {
  (tab, other) = (open_tab("/"), open_tab("/"))
  _ = first_hint(tab)
  turn_to(tab, "Denali")
  tab.press("escape")
  tab.click("Check my map")
  turn_to(other, "Cinder")
  expect next_hint(other).starts_with("Will Cinder") and hint_count(tab) == "2 hints"
  expect hint_shown(tab) == first_question
}

test "a hint stands while a chorus plays, and goes when it ends or is skipped" {
  tab = open_tab("/")
  skim_trial(tab, "..S.")
  expect first_hint(tab) == "Aspen must listen to Cinder."

  // This trial has been heard, so nothing changes but that its chorus ends.
  tab.click("Sound the siren")
  wait(2s)
  expect hint_shown(tab) == "Aspen must listen to Cinder."
  if each(true, false) { tab.click("Skip") } else { wait(10s) }
  expect hint_shown(tab) == ""
}

test "declining skips the chorus, and does nothing else" {
  tab = open_tab("/")
  draw(tab, "CA")
  set_up(tab, "..S.")
  tab.click("Sound the siren")
  tab.click("Hint")
  tab.click("Cancel")
  expect entries(tab)[1] == "joined on beat 2" and summary(tab).starts_with("Aspen")
  expect hint_shown(tab) == "" and hint_count(tab) == "" and tab.count(css(".lost")) == 0
}

test "being told to check the map is free, and lapses once it's confirmed" {
  tab = open_tab("/")
  for letters in [".ISI", "S.II", "II.S", "IIS."] { skim_trial(tab, letters) }
  draw(tab, "CA AB DC CD")
  expect next_hint(tab) == "Check your map." and hint_count(tab) == ""
  tab.click("Check my map")
  expect hint_shown(tab) == "" and star_count(tab) == 2
}

test "after a wrong guess, a hint doesn't ask" {
  tab = open_tab("/")
  draw(tab, "CA DB DC CD")
  tab.click("Check my map")
  expect next_hint(tab) == "Biscuit must listen to Aspen." and hint_count(tab) == "1 hint"
}

test "if skipping the chorus solves the yard, there's no hint to count" {
  tab = open_tab("/")
  map_first_snow(tab)
  expect next_hint(tab) == "Start Cinder." and next_hint(tab) == "Sound the siren."
  expect entries(tab).is_empty() and hint_count(tab) == "2 hints"
  set_up(tab, "...S")
  tab.click("Sound the siren")
  expect next_hint(tab) == "" and tab.is_visible("You solved First Snow in 1 trial, with 2 hints.")
}

test "a yes can't take a star that another tab earned while the question was open" {
  (tab, other) = (open_tab("/"), open_tab("/"))
  tab.click("Hint")
  map_first_snow(other)
  tab.click("Take the hint")
  expect hint_shown(tab) == "Start Cinder." and commentary(tab).starts_with("Siren for Cinder.")
  expect star_count(tab) == 2
}

test "two tabs that agree to the same hint count it once" {
  tabs = [open_tab("/"), open_tab("/")]
  for label in ["Hint", "Take the hint"] {
    for tab in tabs { tab.click(label) }
  }

  for tab in tabs {
    expect hint_shown(tab) == first_question and hint_count(tab) == "1 hint"
  }
}

test "a hint goes when another tab's trial takes the place of one that wasn't saved" {
  (tab, other) = (open_tab("/"), open_tab("/"))
  _ = first_hint(tab)
  tab.set_storage_full(true)
  skim_trial(tab, "..S.")
  expect next_hint(tab) == "Aspen must listen to Cinder."
  tab.set_storage_full(false)
  skim_trial(other, ".S..")
  expect hint_shown(tab) == ""
}
