import test_tabs { BrowserTab, css, open_tab }
import ../playing { Silence, commentary, entries, set_up, skim_trial }
import ../sound/speaker { Speaker }

with test_tabs, Speaker = Silence {}

fn column(tab: BrowserTab, number: Int) -> List<Text> {
  tab.texts(css(".logbook tbody td:nth-child({number})"))
}

fn roll_calls(tab: BrowserTab, number: Int) -> List<Text> {
  tab.texts(css(".logbook tbody td:nth-child({number}) .sr-only"))
}

test "the logbook lists each trial once, with the newest first" {
  tab = open_tab("/")
  tab.click("Logbook")
  expect tab.is_visible("No trials yet.")
  for letters in ["S...", "IIS.", "S...", "SSSS"] { skim_trial(tab, letters) }
  tab.click("Logbook")
  expect column(tab, 1) == ["Trial 3", "Trial 2", "Trial 1"]
  expect roll_calls(tab, 2) == ["Aspen, Biscuit, Cinder and Denali", "Cinder", "Aspen"]
  expect roll_calls(tab, 3) == ["nobody", "Aspen and Biscuit", "nobody"]
  expect tab.texts(css(".roll-call b")).join("") == "ABCDCABA"
  expect column(tab, 4) == ["4 of 4", "2 of 4", "2 of 4"]
}

test "an old trial can be brought back, to hear again or to vary" {
  tab = open_tab("/")
  for letters in ["IIS.", "S..."] { skim_trial(tab, letters) }
  tab.click("Logbook")
  tab.click("Trial 1")
  expect entries(tab) == ["indoors", "indoors", "started", "joined on beat 1"]
  expect tab.is_visible("Trial 1 of 2") and tab.is_disabled("Earlier trial")
  tab.click("Take Aspen indoors")
  expect commentary(tab) == "Siren for Cinder. Indoors: Biscuit."
  tab.click("Later trial")
  expect entries(tab) == ["started", "joined on beat 1", "stayed quiet", "stayed quiet"]
  expect tab.is_visible("Trial 2 of 2") and tab.is_disabled("Later trial")
}

test "in a sorted logbook, a row still brings back its own trial" {
  tab = open_tab("/")
  for letters in ["..S.", ".S..", "S..."] { skim_trial(tab, letters) }
  tab.click("Logbook")
  tab.click("Howled")
  expect column(tab, 1) == ["Trial 2", "Trial 3", "Trial 1"]
  expect column(tab, 4) == ["1 of 4", "2 of 4", "4 of 4"]
  tab.click("Trial 2")
  expect tab.is_visible("Trial 2 of 3")
  expect entries(tab) == ["stayed quiet", "started", "stayed quiet", "stayed quiet"]
}

test "the logbook doesn't give away a chorus that's still playing" {
  tab = open_tab("/")
  set_up(tab, "..S.")
  tab.click("Sound the siren")
  tab.click("Logbook")
  expect column(tab, 4).is_empty()
  tab.click("Skip")
  expect column(tab, 4) == ["4 of 4"]
}
