import test_tabs { BrowserTab, css, open_tab }
import ./playing { Silence, notices, skim_trial, trials }
import ./sound/speaker { Speaker }

with test_tabs, Speaker = Silence {}

fn moves_lost(yard: Str) -> Text {
  "Some moves were lost in {yard}, because another tab saved its work there first."
}

// First Snow has a trial that's saved, and one that isn't. There's room again.
fn with_unsaved_trial() -> BrowserTab {
  tab = open_tab("/?yard=first_snow")
  skim_trial(tab, "S...")
  expect not tab.is_visible("Not saved")
  tab.set_storage_full(true)
  skim_trial(tab, ".S..")
  tab.set_storage_full(false)
  tab
}

test "once there's room, the next move saves all that's shown, and keeps another tab's work" {
  tab = with_unsaved_trial()
  skim_trial(open_tab("/?yard=two_sleds"), "S.....")
  skim_trial(tab, "SS..")
  expect not tab.is_visible("Not saved") and notices(tab).is_empty()
  skim_trial(tab, "S.S.")
  tab.reload()
  expect trials(tab) == "A B AB AC"
  tab.visit("/?yard=two_sleds")
  expect trials(tab) == "A"
}

test "if another tab has saved in the same yard, its work wins, and saving goes on" {
  tab = with_unsaved_trial()
  skim_trial(open_tab("/?yard=first_snow"), "SS..")
  expect notices(tab) == [moves_lost("First Snow")] and not tab.is_visible("Not saved")
  skim_trial(tab, "S.S.")
  expect notices(tab) == [moves_lost("First Snow")]
  tab.click("Dismiss")
  expect notices(tab).is_empty()
  tab.reload()
  expect trials(tab) == "A AB AC"
}

test "there's no dismissing that a move isn't saved" {
  tab = with_unsaved_trial()
  tab.press("escape")
  expect tab.is_visible("Not saved") and tab.count(css("[role=alert] button")) == 0
}
