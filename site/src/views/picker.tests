import test_tabs { open_blank_tab, open_tab, wait }
import ../playing {
  Silence, draw, first_hint, listed_score, listed_stars, listed_yards, set_up, skim_trial,
}
import ../sound/speaker { Speaker }

with test_tabs, Speaker = Silence {}

test "a yard on the trail shows its hints" {
  tab = open_tab("/")
  _ = first_hint(tab)
  tab.click("Yards")
  expect listed_score(tab, "First Snow") == ["4 dogs", "1 hint"]
  expect listed_score(tab, "Two Sleds") == ["6 dogs"]
}

// The trial that meets this yard's target.
fn winning_letters(yard: Yard) -> Text {
  yard.puzzle().solution.roles.map(role => if role == :siren { "S" } else { "." }).join("")
}

test "a wild yard's star isn't listed until its chorus has played" {
  tab = open_tab("/?yard=small-1")
  set_up(tab, winning_letters(:wild(:small, 1)))
  tab.click("Sound the siren")
  tab.click("Yards")
  expect listed_stars(tab, "Wild Yard 1") == 0
  wait(15s)
  expect listed_stars(tab, "Wild Yard 1") == 1
}

test "in a long list, every wild yard is there at once, and soon has its stars" {
  tab = open_tab("/?yard=small-0")
  skim_trial(tab, winning_letters(:wild(:small, 0)))
  for seed in 1..=scored_at_once + 1 {
    tab.visit("/?yard=small-{seed}")
    draw(tab, "BA")
  }

  tab.click("Yards")
  expect listed_score(tab, "Wild Yard 0") == ["6 dogs"]
  wait(1s)
  expect tab.attribute("Wild Yard 0", "aria-description") == "6 dogs, 1 of 3 stars"
  expect listed_stars(tab, "Wild Yard 0") == 1 and listed_stars(tab, "Wild Yard 1") == 0
}

test "wild yards are listed with the one that was begun last first, and only once begun" {
  tab = open_blank_tab()
  for (seed, letters) in [(3, "S"), (1, "S"), (9, ""), (2, "S"), (3, ".S")] {
    tab.visit("/?yard=small-{seed}")
    if letters != "" { skim_trial(tab, letters) }
  }

  for is_reloaded in [false, true] {
    if is_reloaded { tab.reload() }
    tab.click("Yards")
    expect tab.is_visible("Go back to")
    expect listed_yards(tab)[Stop.all.size..] == ["Wild Yard 2", "Wild Yard 1", "Wild Yard 3"]
  }
}
