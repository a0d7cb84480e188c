import test_tabs { BrowserTab, css, open_tab, wait }
import ../huskies { initial }
import ../playing {
  Silence, commentary, draw, entries, goals, map_first_snow, run_trial, set_up, skim_trial, summary,
  turn_to, verdict_of,
}
import ../sound/speaker { Speaker }

with test_tabs, Speaker = Silence {}

test "an unfinished map is sent back for free" {
  tab = open_tab("/")
  draw(tab, "CA DC")
  tab.click("Check my map")
  expect verdict_of(tab) == "Every dog has a friend, and Biscuit has none yet. That check was free."
  expect summary(tab).starts_with("Biscuit")
    and goals(tab)[1] == "Map it with no wrong guess or hint"
  draw(tab, "AB")
  expect verdict_of(tab) == "Be sure first: a wrong guess costs a star."
}

test "a map that an old trial disproves is sent back to that trial for free" {
  tab = open_tab("/")
  run_trial(tab, "I.S.")
  run_trial(tab, ".S..")
  draw(tab, "CA DB DC CD")
  tab.click("Check my map")
  expect verdict_of(tab).starts_with("The trial on the timeline shows that you have Biscuit wrong.")
  expect entries(tab) == ["indoors", "stayed quiet", "started", "joined on beat 1"]
  expect goals(tab)[1] == "Map it with no wrong guess or hint"
}

test "a wrong guess costs a star, and plays a trial that shows why" {
  tab = open_tab("/")
  draw(tab, "CA DB DC CD")
  tab.click("Check my map")
  expect verdict_of(tab) == "Not quite. Here's a trial in which Biscuit defies your map."
  wait(10s)
  expect entries(tab) == ["started", "joined on beat 1", "indoors", "indoors"]
  run_trial(tab, ".S..")
  expect verdict_of(tab) == "Check again when you're ready."
  draw(tab, "DB AB")
  tab.click("Check my map")
  expect goals(tab) == [
    "Draw the true map (done)",
    "Map it with no wrong guess or hint (missed)",
    "Raise the yard with 1 starter",
  ]
}

test "a true map is locked, and points to the target" {
  tab = open_tab("/")
  map_first_snow(tab)
  expect verdict_of(tab) == "Your map is true! Now use it to raise the whole yard with 1 starter."
  expect goals(tab)[1] == "Map it with no wrong guess or hint (done)"
    and tab.is_disabled("Denali listens to Cinder")
}

test "the target's star waits for the fewest starters, and for the chorus to end" {
  tab = open_tab("/")
  run_trial(tab, "S.S.")
  expect goals(tab)[2] == "Raise the yard with 1 starter (best: 2)"
  set_up(tab, "...S")
  tab.click("Sound the siren")
  wait(2s)
  expect goals(tab)[2] == "Raise the yard with 1 starter (best: 2)"
  wait(10s)
  expect goals(tab)[2] == "Raise the yard with 1 starter (done)"
}

test "a forecast comes from the player's map, and not from the real yard" {
  tab = open_tab("/")
  draw(tab, "BA AB DC CD")
  set_up(tab, "..S.")
  expect commentary(tab) == "Siren for Cinder. Your map expects 2 to howl."
}

test "the notebook doesn't say that the target is met until the chorus has played" {
  tab = open_tab("/")
  map_first_snow(tab)
  set_up(tab, "..S.")
  tab.click("Sound the siren")
  expect verdict_of(tab) == "Your map is true! Now use it to raise the whole yard with 1 starter."
  wait(10s)
  expect verdict_of(tab) == "Your map is true, and you've met the target."
}

test "a map with too many friends for the yard is sent back for free" {
  tab = open_tab("/")
  for letters in [".ISI", "S.II", "II.S", "IIS."] { skim_trial(tab, letters) }
  for dog in ["Aspen", "Biscuit", "Cinder", "Denali"] {
    turn_to(tab, dog)
    expect tab.texts(css(".doubt")) == ["Just one explanation fits these clues."]
  }

  // No trial has had Biscuit listening to Denali.
  draw(tab, "CA DC CD AB DB")
  tab.click("Check my map")
  expect goals(tab)[1] == "Map it with no wrong guess or hint"
  expect verdict_of(tab)
    == "No dog here has more than 1 friend, and you've given Biscuit 2. That check was free."
  expect tab.texts(css(".doubt")) == ["That's too many friends. No dog here has more than 1."]
}

test "a double click on a wrong guess doesn't call it free, or cut its trial short" {
  tab = open_tab("/")
  draw(tab, "CA DB DC CD")
  tab.double_click("Check my map")
  expect verdict_of(tab) == "Not quite. Here's a trial in which Biscuit defies your map."
  expect tab.is_visible("Skip")
}

test "a verdict lapses when another tab changes the map" {
  (first, second) = (open_tab("/"), open_tab("/"))
  first.click("Check my map")
  draw(second, "CA")
  expect verdict_of(first) == "Be sure first: a wrong guess costs a star."
}

type Pup = Int where 0 <= it < 4
type Move = check | toggle(dog: Pup, friend: Pup, is_in_other_tab: Bool)
type Moves = List<Move> where it.size <= 8

// Every map here is wrong, since Cinder's page is left alone.
test "a verdict stands for just as long as the map that it's about" (moves: Moves) {
  (tab, other) = (open_tab("/"), open_tab("/"))
  draw(tab, "CA AB AC CD")
  var standing: Text? = none
  for move in [Move.check] + moves {
    match move {
      :check => {
        tab.press_in("Check my map", "enter")
        expect tab.count(css(".objection")) == 1
          and verdict_of(tab) == (standing else verdict_of(tab))
        standing = verdict_of(tab)
      }
      :toggle(dog, friend, is_in_other_tab) => if dog != friend and dog != 2 {
        draw(if is_in_other_tab { other } else { tab }, initial(friend) + initial(dog))
        expect tab.count(css(".objection")) == 0
        standing = none
      }
    }
  }
}
