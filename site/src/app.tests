import test_tabs { css, open_tab, wait }
import ./playing {
  Silence, choose, commentary, draw, entries, map_it_takes_two, run_trial, skim_trial, title,
}

with test_tabs, Speaker = Silence {}

test "README.md's first trial runs as it's shown" {
  tab = open_tab("/")
  tab.click("Siren for Aspen")
  expect title(tab) == "First Snow" and commentary(tab) == "Siren for Aspen."
  tab.click("Sound the siren")
  wait(4s)
  expect commentary(tab) == "2 of 4 howled, from 1 starter."
  expect tab.texts(css(".ruler > span")) == ["Siren", "1", "2"]
  expect entries(tab) == ["started", "joined on beat 1", "stayed quiet", "stayed quiet"]
}

test "a dog has the siren or is indoors, but never both" {
  tab = open_tab("/")
  expect tab.texts(css(".tag")) == ["Aspen", "Biscuit", "Cinder", "Denali"]
  tab.click("Siren for Aspen")
  expect tab.attribute("Siren for Aspen", "aria-pressed") == "true"
  tab.click("Take Aspen indoors")
  expect tab.attribute("Siren for Aspen", "aria-pressed") == "false"
  expect tab.count(css(".figure.indoors")) == 1 and tab.count(css(".siren")) == 0
  tab.click("Take Aspen indoors")
  expect tab.count(css(".figure.sitting")) == 4
}

test "a trial can be run from the keyboard" {
  tab = open_tab("/")

  // There's no starter yet for S to sound, and no Juno in this yard.
  for key in ["s", "j", "c", "shift+a"] { tab.press(key) }
  expect entries(tab).is_empty() and commentary(tab) == "Siren for Cinder. Indoors: Aspen."
  for key in ["s", "escape", "x"] { tab.press(key) }
  expect entries(tab) == ["indoors", "stayed quiet", "started", "joined on beat 1"]
  expect tab.is_disabled("Sound the siren")
}

test "the keys do nothing behind the help" {
  tab = open_tab("/")
  tab.click("How to play")
  tab.press("a")
  tab.click("Close")
  expect tab.is_disabled("Sound the siren")
}

test "the coach keeps step with a new player" {
  tab = open_tab("/")
  expect tab.has_text(css(".coach"), "Pick a dog, and sound the siren.")
  run_trial(tab, "S...")
  expect tab.has_text(css(".coach"), "draw it on your map")
  draw(tab, "AB")
  expect tab.has_text(css(".coach"), "take one indoors")
  draw(tab, "CA CD DC")
  expect tab.has_text(css(".coach"), "check your map")
  tab.click("Check my map")
  expect tab.has_text(css(".coach"), "Which one dog")
  run_trial(tab, "..S.")
  expect tab.count(css(".coach")) == 0
}

test "on arriving, a player is told the most friends that a dog has" {
  (yard, range) = each(
    ("first_snow", "1 friend"),
    ("the_gossip", "1 to 3 friends"),
    ("long_night", "1 to 4 friends"),
  )
  expect open_tab("/?yard={yard}").texts(css(".panel-head p")) == ["Each dog has {range}"]
}

test "the coach brings in thresholds, and has nothing to say in later yards" {
  tab = open_tab("/?yard=it_takes_two")
  expect tab.texts(css(".coach"))[0].starts_with("A dog may now need two friends howling at once.")
  for yard in ["The Gossip", "The Long Night"] {
    choose(tab, yard)
    expect tab.count(css(".coach")) == 0
  }
}

test "a yard with thresholds is played from start to finish" {
  tab = open_tab("/?yard=it_takes_two")
  expect tab.is_visible("Each dog has 1 or 2 friends")
  run_trial(tab, "....S")
  expect entries(tab)[1] == "stayed quiet"
  run_trial(tab, "S...S")
  expect entries(tab)[1] == "joined on beat 1"
  map_it_takes_two(tab)
  run_trial(tab, "...S.")
  expect tab.is_visible("You solved It Takes Two in 3 trials.")
  expect tab.count(css(".victory .earned")) == 3
  expect entries(tab)
    == ["joined on beat 1", "joined on beat 3", "joined on beat 4", "started", "joined on beat 2"]
}

test "the largest yard fits a phone" {
  tab = open_tab("/?yard=long_night")
  tab.resize(360, 740)
  skim_trial(tab, "SS.S.....I")
  expect not tab.overflows_horizontally(css("html"))
  for part in [".pack", ".timeline", ".dog-page", ".controls"] {
    expect not tab.overflows_horizontally(css(part))
  }
}

test "with the usual font, a phone has four dogs to a row, and a laptop has six" {
  (yard, width, rows) =
    each(("long_night", 360, "4 4 2"), ("two_sleds", 345, "4 2"), ("two_sleds", 1024, "6"))
  tab = open_tab("/?yard={yard}")
  tab.resize(width, 2400)
  var counts = Map<Text, Int>()
  for box in tab.bounding_boxes(css(".stand")) { counts.get_or_insert(box.y.to_fixed(0), 0) += 1 }
  expect counts.values().map(count => "{count}").join(" ") == rows
}

test "random play never breaks the page" {
  set_time_limit(2m)
  tab = open_tab(each("/", "/?yard=the_gossip"))
  tab.run_random_steps(60)
}
