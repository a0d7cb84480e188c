// In the first yard, Cinder sets off Aspen and Denali, Aspen sets off Biscuit, and Denali sets off
// Cinder.
import test_tabs { BrowserTab, css, open_tab, wait }
import ./huskies { name }
import ./playing { Silence, commentary, draw, entries, run_trial, set_up, turn_to }
import ./sound/speaker { Speaker }

with test_tabs, Speaker = Silence {}

test "the chorus builds a beat at a time, and nothing shows early" {
  tab = open_tab("/")
  expect tab.is_disabled("Sound the siren")
  set_up(tab, "..S.")
  expect commentary(tab) == "Siren for Cinder."
  tab.click("Sound the siren")
  wait(450ms)
  expect entries(tab) == ["", "", "", ""] and commentary(tab) == "The siren winds up…"
  wait(900ms)
  expect entries(tab) == ["", "", "started", ""] and commentary(tab) == "Cinder starts."
  wait(900ms)
  expect entries(tab) == ["joined on beat 1", "", "started", "joined on beat 1"]
  expect commentary(tab) == "Beat 1: Aspen and Denali join in."
  expect tab.count(css(".figure.howling")) == 3
  wait(900ms)
  expect commentary(tab) == "Beat 2: Biscuit joins in."
  wait(3s)
  expect commentary(tab) == "The whole yard howled, from 1 starter!"
  expect tab.count(css(".figure.howling")) == 0
  expect tab.texts(css(".entry")) == ["beat 1", "beat 2", "beat 1"]
}

test "each howl is drawn from its own beat to the end of the chorus" {
  tab = open_tab("/")
  run_trial(tab, "..S.")
  for (line, from) in [(1, 1), (2, 2), (3, 0)] {
    track = tab.bounding_box(css("li:nth-child({line}) .track"))
    howl = tab.bounding_box(css("li:nth-child({line}) .howl"))
    expect ((howl.x - track.x) / track.width * 3.0).round() == F64(from)
    expect (howl.width / track.width * 3.0).round() == F64(3 - from)
  }
}

test "an indoor dog breaks the chain" {
  tab = open_tab("/")
  set_up(tab, "I.S.")
  expect commentary(tab) == "Siren for Cinder. Indoors: Aspen."
  run_trial(tab, "I.S.")
  expect entries(tab) == ["indoors", "stayed quiet", "started", "joined on beat 1"]
  expect commentary(tab) == "2 of 4 howled, from 1 starter."
}

test "skipping, or changing the setup, goes to the end of the chorus" {
  tab = open_tab("/")
  set_up(tab, "S...")
  tab.click("Sound the siren")
  tab.click(each("Skip", "Siren for Denali"))
  ending: List<Text> = ["started", "joined on beat 1", "stayed quiet", "stayed quiet"]
  expect entries(tab) == ending
  wait(1s)
  expect entries(tab) == ending and tab.count(css(".figure.howling")) == 0
}

// All that the page says about the player's progress, including in the list of yards.
fn progress(tab: BrowserTab) -> List<Text> {
  var said = tab.texts(css(".coach, .scoreboard, [aria-label=Notebook], .victory"))
  if tab.is_visible(css(".victory")) { return said }
  tab.press_in("Yards", "enter")
  said.push(tab.attribute("First Snow", "aria-description") else panic("it has a description"))
  tab.press_in("Close", "enter")
  said
}

type Mapping = blank | drawn | confirmed

test "whatever the trial, nothing is made of it until its chorus is over" {
  set_time_limit(2m)
  (mapping, letters) = (
    each(Mapping.blank, Mapping.drawn, Mapping.confirmed),
    each("S...", ".S..", "..S.", "...S", "S.S.", "I.S.", "SSSS"),
  )
  tab = open_tab("/")
  if mapping != :blank { draw(tab, "CA DB DC CD") }
  if mapping == :confirmed {
    draw(tab, "DB AB")
    tab.click("Check my map")
  }

  // A dog that's listening gets a clue, so there's always something to give away.
  turn_to(tab, name(letters.bytes.find('.') else 0))
  set_up(tab, letters)
  before = progress(tab)
  tab.click("Sound the siren")
  while tab.is_visible("Skip") {
    expect progress(tab) == before
    wait(beat_length)
  }

  expect progress(tab) != before
}
