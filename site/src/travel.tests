import test_tabs { BrowserTab, css, open_blank_tab, open_tab, wait }
import ./playing {
  Silence, check_map, choose, draw, entries, first_hint, map_first_snow, notices, run_trial, set_up,
  skim_trial, start_yard_over, summary, title, turn_to,
}
import ./sound/speaker { Speaker }

with test_tabs, Speaker = Silence {}

test "solving a yard leads on to the next, and its stars are kept" {
  tab = open_tab("/")
  run_trial(tab, "S...")
  map_first_snow(tab)
  expect tab.count(css(".victory")) == 0
  run_trial(tab, "...S")
  expect tab.is_visible("You solved First Snow in 2 trials.")
  tab.click("On to It Takes Two")
  expect title(tab) == "It Takes Two" and tab.count(css(".victory")) == 0
  tab.click("Yards")
  expect tab.attribute("First Snow", "aria-description") == "4 dogs, 3 of 3 stars"
  expect tab.attribute("The Gossip", "aria-description") == "7 dogs, 0 of 3 stars"
  expect tab.count(css(".stop .earned")) == 3
  tab.click("First Snow")
  expect title(tab) == "First Snow" and tab.count(css(".victory")) == 0
}

test "the map can come last" {
  tab = open_tab("/")
  run_trial(tab, "..S.")
  map_first_snow(tab)
  expect tab.is_visible("You solved First Snow in 1 trial.")
  tab.click("Stay a while")
  run_trial(tab, "...S")
  expect tab.count(css(".victory")) == 0
}

// Presses "Find a wild yard" on solving, and expects a yard of this pack and size.
fn expect_wild_yard_next(tab: BrowserTab, pack: Str, size: Int) {
  solved = title(tab)
  expect tab.texts(css(".victory button")) == ["Stay a while", "Find a wild yard"]
  tab.click("Find a wild yard")
  seed = title(tab).strip_prefix("Wild Yard ") else panic("{title(tab)} isn't wild")
  expect title(tab) != solved and tab.count(css(".stand")) == size
  expect tab.address().ends_with("?yard={pack}-{seed}")
}

test "the end of the trail leads on to a wild yard of ten" {
  tab = open_tab("/?yard=long_night")
  check_map(tab, "3DGH 2CFG 2ABD 4EHIJ 1B 2HI 4AEHI 1B 3BCDG 4CDEF")
  run_trial(tab, "S..S..S...")
  expect_wild_yard_next(tab, "large", 10)
}

test "a wild yard leads on to another of its size" {
  tab = open_tab("/?yard=small-7")
  check_map(tab, "2BE 2AF 1E 1BC 1F 2DE")
  run_trial(tab, "S....S")
  expect_wild_yard_next(tab, "small", 6)
}

test "leaving a big yard in the middle of a chorus brings nothing along" {
  tab = open_tab("/?yard=long_night")
  turn_to(tab, "Juno")
  set_up(tab, "SS.S.....I")
  tab.click("Sound the siren")
  wait(2s)
  choose(tab, "First Snow")
  wait(3s)
  expect entries(tab).is_empty() and tab.count(css(".figure.sitting")) == 4
  expect summary(tab).starts_with("Aspen") and tab.is_disabled("Sound the siren")
  choose(tab, "The Long Night")
  expect entries(tab).size == 10
}

test "a wild yard's address gives a friend the same chorus" {
  tab = open_tab("/")
  choose(tab, "New pack of 8")
  friend = open_tab(tab.address(), browser: "friend")
  for each_tab in [tab, friend] { run_trial(each_tab, "SSSS....") }
  expect title(tab).starts_with("Wild Yard") and title(friend) == title(tab)
  expect entries(tab).size == 8 and entries(friend) == entries(tab)
  wild = title(tab)
  choose(tab, "First Snow")
  choose(tab, wild)
  expect entries(tab) == entries(friend)
}

test "a wild yard that's come back to has its own address too" {
  choose(open_tab("/"), "New pack of 6")
  tab = open_tab("/")
  expect title(tab).starts_with("Wild Yard")
  expect title(open_tab(tab.address(), browser: "friend")) == title(tab)
}

type Way = new_pack | trail_stop | reload | front_page | wild_link | broken_link

test "however a wild yard was reached, its address gives a friend the same one" {
  ways = [Way.all[each(0..Way.all.size)], Way.all[each(0..Way.all.size)]]
  (tab, friend) = (open_tab("/"), open_blank_tab(browser: "friend"))
  for way in ways {
    match way {
      :new_pack => choose(tab, "New pack of 6")
      :trail_stop => choose(tab, "Two Sleds")
      :reload => tab.reload()
      :front_page => tab.visit("/")
      :wild_link => tab.visit("/?yard=small-7")
      :broken_link => tab.visit("/?yard=small-")
    }

    if title(tab).starts_with("Wild Yard") {
      friend.visit(tab.address())
      expect friend.texts(css(".scene hgroup")) == tab.texts(css(".scene hgroup"))
    }
  }
}

test "the page opens at the last yard, unless a link names another" {
  choose(open_tab("/"), "Two Sleds")
  expect title(open_tab("/")) == "Two Sleds"
  expect title(open_tab("/?yard=nowhere")) == "Two Sleds"
  expect title(open_tab("/?yard=old_hands")) == "Old Hands"
}

const no_such_yard = "That link names no yard."

test "a broken link opens the yard that no link would, and says so" {
  link = "/?yard={each("small-7.", "nonsense", "small-100000")}"
  tab = open_tab(link)
  expect title(tab) == "First Snow" and notices(tab) == [no_such_yard]
  expect tab.address().ends_with("?yard=first_snow")
  tab.visit("/?yard=small-8")
  skim_trial(tab, "S")
  tab.visit(link)
  expect title(tab) == "Wild Yard 8" and notices(tab) == [no_such_yard]
  expect tab.address().ends_with("?yard=small-8")
}

test "a sound link, or an empty one, gets no message" {
  (name, yard) = each(("small-7", "Wild Yard 7"), ("small-007", "Wild Yard 7"), ("", "First Snow"))
  tab = open_tab("/?yard={name}")
  expect title(tab) == yard and notices(tab).is_empty()
  expect not tab.address().contains("first_snow")
}

test "however a link is mangled, it opens its own yard, or says that it names none" {
  (name, yard) = each(("two_sleds", "Two Sleds"), ("small-7", "Wild Yard 7"))
  mark = each("", ".", ")", "-", "x", "%20", "%", "%ff", "%00")
  tab = open_blank_tab()
  for link in [
    mark + name,
    name + mark,
    name[..5] + mark + name[5..],
    name[..name.size - 1] + mark,
  ] {
    tab.visit("/?yard={link}")
    if link == name {
      expect title(tab) == yard and notices(tab).is_empty()
    } else {
      expect title(tab) == "First Snow" and notices(tab) == [no_such_yard]
      expect tab.address().ends_with("?yard=first_snow")
    }
  }
}

type Sequel = trial | arrow | check | hint | fresh_start | round_trip

test "the message about a link stays until a move is made, or another yard opens" {
  tab = open_tab("/?yard=nonsense")
  set_up(tab, "S..I")
  choose(tab, "First Snow")
  skim_trial(open_tab("/"), ".S..")
  expect notices(tab) == [no_such_yard]
  match Sequel.all[each(0..Sequel.all.size)] {
    :trial => skim_trial(tab, "S...")
    :arrow => draw(tab, "CA")
    :check => tab.click("Check my map")
    :hint => _ = first_hint(tab)
    :fresh_start => start_yard_over(tab, "First Snow")
    :round_trip => for yard in ["Two Sleds", "First Snow"] { choose(tab, yard) }
  }

  expect notices(tab).is_empty()
}
