import test_tabs { css, open_tab }
import ./playing { Silence, commentary, draw, entries, run_trial }

with test_tabs, Speaker = Silence {}

test "a dog has the siren or is indoors, but never both" {
  tab = open_tab("/")
  expect tab.texts(css(".tag")) == ["Aspen", "Biscuit", "Cinder", "Denali"]
  tab.click("Siren for Aspen")
  expect tab.attribute("Siren for Aspen", "aria-pressed") == "true"
  tab.click("Take Aspen indoors")
  expect tab.attribute("Siren for Aspen", "aria-pressed") == "false"
  expect tab.count(css(".figure.indoors")) == 1 and tab.count(css(".siren")) == 0
  tab.click("Take Aspen indoors")
  expect tab.count(css(".figure.sitting")) == 4
}

test "a trial can be run from the keyboard" {
  tab = open_tab("/")

  // There's no starter yet for S to sound, and no Juno in this yard.
  for key in ["s", "j", "c", "shift+a"] { tab.press(key) }
  expect entries(tab).is_empty() and commentary(tab) == "Siren for Cinder. Indoors: Aspen."
  for key in ["s", "escape", "x"] { tab.press(key) }
  expect entries(tab) == ["indoors", "stayed quiet", "started", "joined on beat 1"]
  expect tab.is_disabled("Sound the siren")
}

test "the keys do nothing behind the help" {
  tab = open_tab("/")
  tab.click("How to play")
  tab.press("a")
  tab.click("Close")
  expect tab.is_disabled("Sound the siren")
}

test "the coach keeps step with a new player" {
  tab = open_tab("/")
  expect tab.has_text(css(".coach"), "Pick a dog, and sound the siren.")
  run_trial(tab, "S...")
  expect tab.has_text(css(".coach"), "draw it on your map")
  draw(tab, "AB")
  expect tab.has_text(css(".coach"), "take one indoors")
  draw(tab, "CA CD DC")
  expect tab.has_text(css(".coach"), "check your map")
  tab.click("Check my map")
  expect tab.has_text(css(".coach"), "Which one dog")
  run_trial(tab, "..S.")
  expect tab.count(css(".coach")) == 0
}
