import test_tabs { BrowserTab, css, open_blank_tab, open_tab, wait }
import ./playing {
  Silence, choose, entries, hint_count, map_first_snow, run_trial, set_up, skim_trial,
  solve_it_takes_two, star_count, start_yard_over, title,
}
import ./sound/speaker { Speaker }

with test_tabs, Speaker = Silence {}

fn is_asking(tab: BrowserTab) -> Bool { tab.count(css("dialog.confirm")) > 0 }

test "starting over asks first" {
  tab = open_tab("/")
  run_trial(tab, "S...")
  map_first_snow(tab)
  choose(tab, "Start First Snow over")
  tab.click("Cancel")
  expect tab.count(css(".arrow")) == 4
  start_yard_over(tab, "First Snow")
  expect tab.count(css(".arrow")) == 0 and entries(tab).is_empty()
  expect tab.count(css(".earned")) == 0
}

// First Snow is solved while "Start over?" is open, and It Takes Two has three stars to lose.
fn win_while_asked() -> BrowserTab {
  tab = open_blank_tab()
  solve_it_takes_two(tab)
  choose(tab, "First Snow")
  map_first_snow(tab)
  set_up(tab, "...S")
  tab.click("Sound the siren")
  choose(tab, "Start First Snow over")
  wait(10s)
  expect is_asking(tab)
  tab
}

test "going on to the next yard drops the question about starting over" {
  tab = win_while_asked()
  tab.click("On to It Takes Two")
  expect not is_asking(tab)
  tab.reload()
  expect title(tab) == "It Takes Two" and star_count(tab) == 3
  choose(tab, "First Snow")
  expect star_count(tab) == 3
}

test "a question that has lapsed leaves no trace, and can be asked again" {
  tab = win_while_asked()
  tab.click("On to It Takes Two")
  expect tab.screen() == open_tab(tab.address()).screen()
  start_yard_over(tab, "It Takes Two")
  expect star_count(tab) == 0
}

test "for a player who stays, the question about starting over stands" {
  tab = win_while_asked()
  tab.click("Stay a while")
  tab.click("Erase")
  expect title(tab) == "First Snow" and star_count(tab) == 0 and entries(tab).is_empty()
  choose(tab, "It Takes Two")
  expect star_count(tab) == 3
}

test "going on to the next yard drops the question about a hint" {
  (tab, other) = (open_tab("/"), open_tab("/"))
  tab.click("Hint")
  map_first_snow(other)
  skim_trial(other, "...S")
  tab.click("On to It Takes Two")
  expect not is_asking(tab) and hint_count(tab) == "" and hint_count(other) == ""
  expect tab.screen() == open_tab(tab.address()).screen()
  tab.click("Hint")
  expect tab.is_visible("Take a hint?") and hint_count(tab) == ""
}
