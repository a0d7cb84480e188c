// Work that's been saved is there again: after a reload, in another tab, and in a later release.
import test_tabs { css, open_blank_tab, open_tab }
import ../playing {
  Silence, choose, draw, entries, first_hint, goals, hint_count, listed_score, listed_stars,
  listed_yards, notices, saved_text, set_up, skim_trial, star_count, summary, title, trials,
}
import ../sound/speaker { Speaker }

with test_tabs, Speaker = Silence {}

test "a trial outlasts a reload, even in the middle of its chorus" {
  tab = open_tab("/")
  set_up(tab, "S...")
  tab.click("Sound the siren")
  tab.reload()
  expect entries(tab) == ["started", "joined on beat 1", "stayed quiet", "stayed quiet"]
}

test "two tabs that draw on one map keep each other's work" {
  (first, second) = (open_tab("/"), open_tab("/"))
  first.click("Aspen listens to Denali")
  second.click("Aspen listens to Cinder")
  first.click("Aspen needs 2")
  expect summary(first) == "Aspen waits for Cinder and Denali."
    and summary(second) == summary(first)
}

test "work in a wild yard can still be found after many more" {
  tab = open_tab("/")
  for seed in 1..=9 {
    tab.visit("/?yard=small-{seed}")
    draw(tab, "BA")
  }

  choose(tab, "Wild Yard 1")
  expect title(tab) == "Wild Yard 1" and summary(tab) == "Aspen joins after Biscuit."
}

// The release before hints wrote this.
const saved_before_hints = `{"books":{"first_snow":{"map":[{"friends":[2],"threshold":1},`
  + `{"friends":[0],"threshold":1},{"friends":[3],"threshold":1},{"friends":[2],"threshold":1}],`
  + `"trials":[{"roles":["listening","listening","siren","listening"]}],`
  + `"failed_checks":0,"is_confirmed":true},"medium-5":{"map":[`
  + `{"friends":[],"threshold":1},`.repeat(7)
  + `{"friends":[],"threshold":1}],"trials":[{"roles":["siren","listening","listening",`
  + `"listening","listening","listening","listening","listening"]}],`
  + `"failed_checks":0,"is_confirmed":false}},"last_key":"medium-5"}`

test "work that was saved before there were hints has none, and keeps its stars" {
  tab = open_blank_tab()
  tab.store(:local, "casebooks", saved_before_hints)
  tab.visit("/?yard=first_snow")
  expect star_count(tab) == 3 and hint_count(tab) == ""
  tab.click("Yards")
  expect listed_score(tab, "Wild Yard 5") == ["8 dogs"] and listed_stars(tab, "Wild Yard 5") == 0
  tab.click("Wild Yard 5")
  expect entries(tab).size == 8 and entries(tab)[0] == "started" and hint_count(tab) == ""
  _ = first_hint(tab)
  tab.click("Yards")
  expect listed_score(tab, "Wild Yard 5") == ["8 dogs", "1 hint"]
  expect tab.attribute("Wild Yard 5", "aria-description") == "8 dogs, 0 of 3 stars, 1 hint"
  expect listed_score(tab, "First Snow") == ["4 dogs"] and listed_stars(tab, "First Snow") == 3
}

// Only a page test runs the JavaScript that players get. A confirmed map is ignored unless it's
// the yard's own, so this also pins what the seed gives there.
test "work that was saved in a wild yard by an earlier release is still there" {
  tab = open_blank_tab()
  saved = `{"last_key": "large-7", "books": {"large-7": {"map": [`
    + `{"friends": [3, 7, 9], "threshold": 2}, {"friends": [0, 6, 9], "threshold": 3},`
    + `{"friends": [0, 1, 3, 6], "threshold": 4}, {"friends": [6, 8], "threshold": 2},`
    + `{"friends": [2, 3, 7, 9], "threshold": 1}, {"friends": [0, 2, 8, 9], "threshold": 3},`
    + `{"friends": [0, 1, 3], "threshold": 3}, {"friends": [8], "threshold": 1},`
    + `{"friends": [0, 3, 5, 9], "threshold": 4}, {"friends": [0, 2, 3, 4], "threshold": 4}],`
    + `"trials": [{"roles": ["indoors", "indoors", "indoors", "indoors", "listening", "indoors",`
    + `"indoors", "listening", "siren", "listening"]}], "failed_checks": 1, "is_confirmed": true}}}`
  tab.store(:local, "casebooks", saved)
  tab.visit("/")
  expect title(tab) == "Wild Yard 7"
  expect goals(tab) == [
    "Draw the true map (done)",
    "Map it with no wrong guess or hint (missed)",
    "Raise the yard with 3 starters",
  ]
  expect entries(tab).filter(entry => entry != "indoors")
    == ["joined on beat 2", "joined on beat 1", "started", "stayed quiet"]
}

test "work for a yard that this release doesn't know is kept, and isn't shown" {
  tab = open_tab("/")
  skim_trial(tab, "S...")
  unknown = `"huge-1":{"sled":5}`
  text = saved_text(tab).replace(`"books":{`, `"books":{` + unknown + ",")
  tab.store(:local, "casebooks", text, is_heard: false)
  tab.reload()
  expect trials(tab) == "A" and notices(tab).is_empty()
  tab.click("Yards")
  expect listed_yards(tab)
    == ["First Snow", "It Takes Two", "Two Sleds", "The Gossip", "Old Hands", "The Long Night"]
  tab.click("Close")
  skim_trial(tab, ".S..")
  tab.reload()
  expect trials(tab) == "A B" and saved_text(tab).starts_with(`{"books":{` + unknown + ",")
}
