import test_tabs { BrowserTab, css, open_blank_tab, open_tab, wait }
import ./playing { Silence, clue_lines, draw, map_first_snow, run_trial, set_up, summary, turn_to }
import ./sound/speaker { Speaker }

with test_tabs, Speaker = Silence {}

fn has_arrow(tab: BrowserTab, link: Str) -> Bool {
  tab.count(css(".arrow[data-link='{link}']")) == 1
}

test "trials leave clues, and narrow down the explanations" {
  tab = open_tab("/")
  turn_to(tab, "Biscuit")
  expect tab.is_visible("No clues yet. Leave Biscuit outside while others howl.")
  run_trial(tab, "..S.")
  expect clue_lines(tab) == ["Joined Aspen, Cinder and Denali", "Ignored Cinder"]
  expect tab.is_visible("2 explanations still fit these clues.")
  run_trial(tab, "I.S.")
  expect clue_lines(tab) == ["Joined Aspen, Cinder and Denali", "Ignored Cinder and Denali"]
  expect tab.is_visible("Just one explanation fits these clues.")

  // The columns are Aspen's, Cinder's and Denali's.
  dots = [3, 4, 5].map(column => tab.count(css(".clue:last-child > :nth-child({column}) i")))
  expect dots == [0, 1, 1]
}

// Biscuit waits for Aspen and Echo, and Aspen sets off Echo.
test "explanations count thresholds, keep to the most friends, and wait for the chorus" {
  tab = open_tab("/?yard=it_takes_two")
  turn_to(tab, "Biscuit")
  run_trial(tab, "S....")

  // Echo alone, Echo or Cinder, Echo or Denali, and both Aspen and Echo.
  expect tab.texts(css(".doubt")) == ["4 explanations still fit these clues."]
  set_up(tab, "....S")
  tab.click("Sound the siren")
  wait(1s)
  expect tab.texts(css(".doubt")) == ["4 explanations still fit these clues."]
  wait(10s)
  expect tab.texts(css(".doubt")) == ["Just one explanation fits these clues."]
}

test "a new trial's clues wait for its chorus, even if the siren is sounded twice" {
  tab = open_tab("/")
  set_up(tab, "..S.")
  tab.double_click("Sound the siren")
  wait(2s)
  expect clue_lines(tab).is_empty()
  wait(10s)
  expect clue_lines(tab) == ["Joined Cinder"]
  tab.click("Sound the siren")
  expect clue_lines(tab) == ["Joined Cinder"]
}

test "friends and a threshold are drawn, and outlast a reload" {
  tab = open_tab("/")
  expect summary(tab) == "Aspen has no friends on your map yet."
    and tab.is_disabled("Aspen needs 1")
  tab.click("Aspen listens to Denali")
  expect summary(tab) == "Aspen joins after Denali." and has_arrow(tab, "Denali to Aspen")
  tab.click("Aspen listens to Biscuit")
  expect summary(tab) == "Aspen joins after any 1 of Biscuit and Denali."
  tab.click("Aspen needs 2")
  tab.reload()
  expect summary(tab) == "Aspen waits for Biscuit and Denali."
  expect tab.texts(css(".needs")) == ["2", "?", "?", "?"] and tab.count(css(".arrow")) == 2
  tab.click("Aspen listens to Denali")
  expect tab.texts(css(".needs")) == ["1", "?", "?", "?"] and not has_arrow(tab, "Denali to Aspen")
}

test "a friendship that the trials rule out is flagged" {
  tab = open_tab("/")
  run_trial(tab, "..S.")
  tab.click("Aspen listens to Denali")
  expect clue_lines(tab) == ["Joined Cinder (against your map)"]
  expect tab.texts(css(".contradicted .name")) == ["Aspen"]
  tab.click("Aspen listens to Cinder")
  expect clue_lines(tab) == ["Joined Cinder"] and tab.count(css(".contradicted")) == 0
}

test "a drag draws an arrow to the listener, and a second one erases it" {
  tab = open_tab("/")
  tab.drag("Study Cinder", "Study Denali")
  expect summary(tab) == "Denali joins after Cinder." and has_arrow(tab, "Cinder to Denali")

  // Denali is on the left of the ring, and Cinder at the bottom.
  (head, shaft) = (tab.bounding_box(css(".arrow .head")), tab.bounding_box(css(".arrow .shaft")))
  expect head.x < shaft.x and head.y < shaft.y
  tab.drag("Study Cinder", "Study Denali")
  expect tab.count(css(".arrow")) == 0
  tab.click("Study Biscuit")
  expect summary(tab).starts_with("Biscuit")
}

test "a drag that's let go over nothing draws nothing" {
  tab = open_tab("/")
  tab.point_at("Study Cinder", 20.0, 20.0)
  tab.pointer_down()
  tab.point_at(css(each(".map", ".scene")), 200.0, 150.0)
  expect tab.count(css(".arrow.pencil")) == 1
  tab.pointer_up()
  expect tab.count(css(".arrow")) == 0 and summary(tab).starts_with("Aspen")
}

test "a finger draws an arrow, and the next tap still opens a page" {
  tab = open_blank_tab()
  tab.add_touch_screen()
  tab.visit("/")
  tab.finger_down("Study Cinder", 20.0, 20.0)
  tab.finger_move("Study Biscuit", 20.0, 20.0)
  tab.finger_up()
  expect summary(tab) == "Biscuit joins after Cinder."
  tab.tap("Study Denali")
  expect summary(tab).starts_with("Denali")
}

test "a confirmed map can't be drawn on" {
  tab = open_tab("/")
  map_first_snow(tab)
  tab.drag("Study Cinder", "Study Aspen")
  expect has_arrow(tab, "Cinder to Aspen") and tab.count(css(".arrow")) == 4
}

test "a threshold between one and all of the friends is shown" {
  tab = open_tab("/")
  draw(tab, "BA CA DA")
  tab.click("Aspen needs 2")
  expect summary(tab) == "Aspen joins after any 2 of Biscuit, Cinder and Denali."
  expect tab.texts(css(".count[aria-pressed=true]")) == ["2"]
}

test "an arrow rings while the friend at its tail is howling" {
  tab = open_tab("/")
  draw(tab, "CA AB DC")
  set_up(tab, "..S.")
  tab.click("Sound the siren")
  wait(1350ms)
  expect tab.attribute(css(".arrow.ringing"), "data-link") == "Cinder to Aspen"
  expect tab.texts(css(".token.howling .name")) == ["Cinder"]
}

test "a stroke that's interrupted leaves nothing behind" {
  tab = open_blank_tab()
  tab.add_touch_screen()
  tab.visit("/")
  tab.finger_down("Study Cinder", 20.0, 20.0)
  tab.finger_move("Study Biscuit", 20.0, 20.0)
  expect tab.count(css(".arrow.pencil")) == 1
  tab.cancel_touch()
  expect tab.count(css(".arrow")) == 0
}
