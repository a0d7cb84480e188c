import test_tabs { BrowserTab, css, open_blank_tab, open_tab, wait }
import ../playing {
  Silence, check_map, commentary, draw, entries, first_hint, goals, hint_count, hint_shown,
  next_hint, run_trial, set_up, skim_trial, start_yard_over, summary, turn_to, verdict_of,
}
import ../sound/speaker { Speaker }

with test_tabs, Speaker = Silence {}

const second_star = "Map it with no wrong guess or hint"

fn sound_and_listen(tab: BrowserTab) {
  tab.click("Sound the siren")
  wait(15s)
}

test "the first hint asks, and the same advice is counted once" {
  tab = open_tab("/")
  (screen, saved) = (tab.screen(), tab.stored(:local, "casebooks"))
  tab.click("Hint")
  expect hint_shown(tab) == ""
  tab.click("Cancel")
  expect tab.screen() == screen and tab.stored(:local, "casebooks") == saved
  question = "Will Aspen join on beat 1? Explanations: 1 yes, 2 no."
  expect first_hint(tab) == question
  wait(5s)
  expect commentary(tab) == "Siren for Biscuit." and entries(tab).is_empty()
  expect goals(tab)[1] == "{second_star} (missed)" and hint_count(tab) == "1 hint"
  expect verdict_of(tab) == "Check when you're ready."
  expect next_hint(tab) == question
  tab.reload()
  expect next_hint(tab) == question and hint_count(tab) == "1 hint"
}

test "First Snow is solved by hints alone" {
  tab = open_tab("/")
  _ = first_hint(tab)
  expect commentary(tab) == "Siren for Biscuit."
  sound_and_listen(tab)
  expect next_hint(tab) == "Will Aspen join on beat 1? Explanations: 1 yes, 1 no."
  expect commentary(tab) == "Siren for Cinder."
  sound_and_listen(tab)
  expect next_hint(tab) == "Aspen must listen to Cinder." and tab.count(css(".arrow")) == 0
  tab.click("Aspen listens to Cinder")
  expect next_hint(tab).starts_with("Will Biscuit join") and summary(tab).starts_with("Biscuit")
  expect commentary(tab) == "Siren for Aspen."
  sound_and_listen(tab)
  for (dog, friend) in [("Biscuit", "Aspen"), ("Cinder", "Denali"), ("Denali", "Cinder")] {
    expect next_hint(tab) == "{dog} must listen to {friend}."
    tab.click("{dog} listens to {friend}")
  }

  expect next_hint(tab) == "Check your map." and hint_count(tab) == "7 hints"
  tab.click("Check my map")
  expect tab.is_visible("You solved First Snow in 3 trials, with 7 hints.")
  expect tab.count(css(".victory .earned")) == 2
  tab.click("Stay a while")
  expect not tab.is_visible("Hint") and hint_shown(tab) == "" and hint_count(tab) == "7 hints"
}

test "a missing friend is named before a mistaken one" {
  tab = open_tab("/")
  run_trial(tab, "..S.")
  draw(tab, "BA")
  expect first_hint(tab) == "Aspen must listen to Cinder."
  tab.click("Aspen listens to Cinder")
  expect hint_shown(tab) == ""
  expect next_hint(tab) == "Aspen can't listen to Biscuit."
  tab.click("Aspen listens to Biscuit")
  expect next_hint(tab) == "Will Biscuit join on beat 1? Explanations: 1 yes, 1 no."
  expect summary(tab).starts_with("Biscuit") and commentary(tab) == "Siren for Aspen."
}

test "a hint skips the chorus, and uses what it showed" {
  tab = open_tab("/?yard=it_takes_two")
  for letters in ["S...S", "S...."] { skim_trial(tab, letters) }
  turn_to(tab, "Biscuit")
  expect first_hint(tab) == "Biscuit must listen to Echo."
  draw(tab, "EB AB")
  expect next_hint(tab) == "Will Biscuit join on beat 1? Explanations: 2 yes, 2 no."
  expect commentary(tab) == "Siren for Cinder and Denali."
  set_up(tab, "....S")
  tab.click("Sound the siren")
  wait(1s)
  expect tab.is_visible("Skip")
  expect next_hint(tab) == "Biscuit must need 2." and not tab.is_visible("Skip")
  wait(15s)
  expect hint_shown(tab) == "Biscuit must need 2."
}

test "a hint lets every dog out, and starting over resets the count" {
  tab = open_tab("/?yard=long_night")
  tab.click("Take Hazel indoors")
  expect first_hint(tab) == "Will Aspen join on beat 1? Explanations: 372 yes, 465 no."
  expect commentary(tab) == "Siren for Biscuit, Cinder, Denali and Echo."
  turn_to(tab, "Juno")
  expect next_hint(tab) == "Will Juno join on beat 1? Explanations: 372 yes, 465 no."
  expect commentary(tab) == "Siren for Aspen, Biscuit, Cinder and Denali."
  expect hint_count(tab) == "2 hints"
  start_yard_over(tab, "The Long Night")
  expect hint_count(tab) == "" and hint_shown(tab) == "" and goals(tab)[1] == second_star
  expect first_hint(tab).starts_with("Will Aspen") and hint_count(tab) == "1 hint"
}

test "hints on a confirmed map build on the setup, and cost no star" {
  tab = open_tab("/?yard=the_gossip")
  check_map(tab, "1G 2AG 1BG 3AEF 2DF 3BDE 2EF")
  expect next_hint(tab) == "Start Denali." and commentary(tab).starts_with("Siren for Denali. Your")
  expect next_hint(tab) == "Start Fjord."
  expect commentary(tab) == "Siren for Denali and Fjord. Your map expects 7 to howl."
  set_up(tab, ".S..S.I")
  expect next_hint(tab) == "Start Fjord." and hint_count(tab) == "2 hints"
  expect commentary(tab) == "Siren for Echo and Fjord. Your map expects 7 to howl."
  sound_and_listen(tab)
  expect tab.is_visible("You solved The Gossip in 1 trial, with 2 hints.")
  expect tab.count(css(".victory .earned")) == 3
}

test "hints can be taken and run from the keyboard" {
  tab = open_tab("/")
  tab.press("?")
  tab.press("escape")
  expect hint_count(tab) == ""
  tab.press_in("Hint", "enter")
  tab.press_in("Take the hint", "enter")
  expect tab.is_focused("Hint")
  tab.press("tab")
  expect tab.is_focused("Sound it for Biscuit")
  tab.press("enter")
  wait(10s)

  // That button has gone with its hint, and the focus is kept beside the next.
  tab.press("tab")
  expect entries(tab)[1] == "started" and tab.is_focused("Hint")
  for key in ["enter", "s", "?"] { tab.press(key) }
  expect hint_shown(tab) == "Aspen must listen to Cinder." and tab.count(css(".run")) == 0
}

fn is_on_phone_screen(tab: BrowserTab, selector: Str) -> Bool {
  box = tab.bounding_box(css(selector))
  box.y >= 0.0 and box.y + box.height <= 740.0 and not tab.overflows_horizontally(css(selector))
}

test "on a phone, a hint's trial is run and watched without leaving the notebook" {
  tab = open_blank_tab()
  tab.add_touch_screen()
  tab.resize(360, 740)
  tab.visit("/?yard=long_night")
  for label in ["Hint", "Take the hint", "Sound it for Biscuit, Cinder, Denali and Echo"] {
    tab.tap(label)
    if label != "Hint" {
      expect is_on_phone_screen(tab, ".hint-bar") and is_on_phone_screen(tab, ".map")
    }
  }

  expect tab.is_visible("Skip") and not tab.overflows_horizontally(css("html"))
}

test "the help explains hints, and lists their key" {
  tab = open_tab("/")
  tab.click("How to play")
  expect tab.has_text(css("dialog"), "A hint before your map is confirmed costs the same star")
  expect tab.has_text(css("dl.shortcuts"), "Hint")
}
