import test_tabs { BrowserTab, css, open_blank_tab, open_tab, wait }
import ../playing { Silence, draw, entries, first_hint, hint_count, set_up, skim_trial, star_count }
import ../sound/speaker { Speaker }

with test_tabs, Speaker = Silence {}

fn card(title: Str) -> Text { `.stop[aria-label="` + title + `"]` }

fn score_lines(tab: BrowserTab, title: Str) -> List<Text> {
  tab.texts(css(card(title) + " .score"))
}

fn stars(tab: BrowserTab, title: Str) -> Int { tab.count(css(card(title) + " .earned")) }

// The release before hints wrote this.
const saved_before_hints = `{"books":{"first_snow":{"map":[{"friends":[2],"threshold":1},`
  + `{"friends":[0],"threshold":1},{"friends":[3],"threshold":1},{"friends":[2],"threshold":1}],`
  + `"trials":[{"roles":["listening","listening","siren","listening"]}],`
  + `"failed_checks":0,"is_confirmed":true},"medium-5":{"map":[`
  + `{"friends":[],"threshold":1},`.repeat(7)
  + `{"friends":[],"threshold":1}],"trials":[{"roles":["siren","listening","listening",`
  + `"listening","listening","listening","listening","listening"]}],`
  + `"failed_checks":0,"is_confirmed":false}},"last_key":"medium-5"}`

test "work that was saved before there were hints has none, and keeps its stars" {
  tab = open_blank_tab()
  tab.store(:local, "casebooks", saved_before_hints)
  tab.visit("/?yard=first_snow")
  expect star_count(tab) == 3 and hint_count(tab) == ""
  tab.click("Yards")
  expect score_lines(tab, "Wild Yard 5") == ["8 dogs"] and stars(tab, "Wild Yard 5") == 0
  tab.click("Wild Yard 5")
  expect entries(tab).size == 8 and entries(tab)[0] == "started" and hint_count(tab) == ""
  _ = first_hint(tab)
  tab.click("Yards")
  expect score_lines(tab, "Wild Yard 5") == ["8 dogs", "1 hint"]
  expect tab.attribute("Wild Yard 5", "aria-description") == "8 dogs, 0 of 3 stars, 1 hint"
  expect score_lines(tab, "First Snow") == ["4 dogs"] and stars(tab, "First Snow") == 3
}

test "a yard on the trail shows its hints" {
  tab = open_tab("/")
  _ = first_hint(tab)
  tab.click("Yards")
  expect score_lines(tab, "First Snow") == ["4 dogs", "1 hint"]
  expect score_lines(tab, "Two Sleds") == ["6 dogs"]
}

// The trial that meets this yard's target.
fn winning_letters(yard: Yard) -> Text {
  yard.puzzle().solution.roles.map(role => if role == :siren { "S" } else { "." }).join("")
}

test "a wild yard's star isn't listed until its chorus has played" {
  tab = open_tab("/?yard=small-1")
  set_up(tab, winning_letters(:wild(:small, 1)))
  tab.click("Sound the siren")
  tab.click("Yards")
  expect stars(tab, "Wild Yard 1") == 0
  wait(15s)
  expect stars(tab, "Wild Yard 1") == 1
}

test "in a long list, every wild yard is there at once, and soon has its stars" {
  tab = open_tab("/?yard=small-0")
  skim_trial(tab, winning_letters(:wild(:small, 0)))
  for seed in 1..=scored_at_once + 1 {
    tab.visit("/?yard=small-{seed}")
    draw(tab, "BA")
  }

  tab.click("Yards")
  expect score_lines(tab, "Wild Yard 0") == ["6 dogs"]
  wait(1s)
  expect tab.attribute("Wild Yard 0", "aria-description") == "6 dogs, 1 of 3 stars"
  expect stars(tab, "Wild Yard 0") == 1 and stars(tab, "Wild Yard 1") == 0
}
