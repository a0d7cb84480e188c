// Steps that the page's tests share.
import test_tabs { BrowserTab, becomes_true, css }
import ./huskies { initial, name }
import ./sound/speaker { Sound, Speaker }

// With this as its speaker, a test doesn't need a real browser.
pub data Silence {}

pub Silence is Speaker {
  fn play(self, _sound: Sound) {}
}

// Sets up a trial from a letter for each dog: "S" for the siren, "I" for indoors, or ".".
pub fn set_up(tab: BrowserTab, letters: Str) {
  if not tab.is_disabled("Clear") { tab.click("Clear") }
  for dog, letter in letters.bytes {
    if letter == 'S' { tab.click("Siren for {name(dog)}") }
    if letter == 'I' { tab.click("Take {name(dog)} indoors") }
  }
}

// Runs a trial, and lets its chorus play to the end.
pub fn run_trial(tab: BrowserTab, letters: Str) {
  set_up(tab, letters)
  tab.click("Sound the siren")
  expect becomes_true(15s, () => not tab.is_visible("Skip"))
}

// Runs a trial without waiting for its chorus, which takes a real browser some seconds to draw.
pub fn skim_trial(tab: BrowserTab, letters: Str) {
  set_up(tab, letters)
  tab.click("Sound the siren")
  tab.click("Skip")
}

// This uses the keyboard, since a click on the map needs a real browser, which is slower.
pub fn turn_to(tab: BrowserTab, dog: Str) { tab.press_in("Study {dog}", "enter") }

// Draws a friendship for each pair of initials, such as "CA" if Cinder sets off Aspen.
pub fn draw(tab: BrowserTab, pairs: Str) {
  for pair in pairs.words() {
    (friend, listener) = (name(pair[0] - 'A'), name(pair[1] - 'A'))
    turn_to(tab, listener)
    tab.click("{listener} listens to {friend}")
  }
}

// Draws a whole map on a blank one, and checks it. It has a word for each dog from Aspen onward,
// such as "2BE" for one that needs 2 of Biscuit and Echo.
pub fn check_map(tab: BrowserTab, ears: Str) {
  for dog, ear in ears.words().list() {
    turn_to(tab, name(dog))
    for friend in ear[1..].bytes { tab.click("{name(dog)} listens to {name(friend - 'A')}") }
    if ear[0] != '1' { tab.click("{name(dog)} needs {ear[..1]}") }
  }

  tab.click("Check my map")
}

pub fn map_first_snow(tab: BrowserTab) { check_map(tab, "1C 1A 1D 1C") }

pub fn map_it_takes_two(tab: BrowserTab) { check_map(tab, "1D 2AE 2BD 2BC 1AC") }

// What the timeline says about each dog.
pub fn entries(tab: BrowserTab) -> List<Text> { tab.texts(css(".track")) }

pub fn commentary(tab: BrowserTab) -> Text { tab.texts(css(".controls p")).join("") }

// The clues on the open page of the notebook, as a screen reader says them.
pub fn clue_lines(tab: BrowserTab) -> List<Text> { tab.texts(css(".clue")) }

pub fn summary(tab: BrowserTab) -> Text { tab.texts(css(".dog-page h3")).join("") }

// The words beside "Check my map".
pub fn verdict_of(tab: BrowserTab) -> Text { tab.texts(css(".checker p")).join("") }

pub fn hint_shown(tab: BrowserTab) -> Text { tab.texts(css(".hint")).join("") }

pub fn hint_count(tab: BrowserTab) -> Text { tab.texts(css(".hint-count")).join("") }

// Takes a hint that doesn't ask first, and gives its words.
pub fn next_hint(tab: BrowserTab) -> Text {
  tab.click("Hint")
  expect not tab.is_visible("Take the hint")
  hint_shown(tab)
}

// The same, for the one that costs a star.
pub fn first_hint(tab: BrowserTab) -> Text {
  tab.click("Hint")
  tab.click("Take the hint")
  hint_shown(tab)
}

pub fn title(tab: BrowserTab) -> Text { tab.texts(css(".scene h2")).join("") }

// Presses a button in the list of yards.
pub fn choose(tab: BrowserTab, label: Str) {
  tab.click("Yards")
  tab.click(label)
}

// The titles in the list of yards, which has to be open.
pub fn listed_yards(tab: BrowserTab) -> List<Text> { tab.texts(css(".stop > b")) }

fn card(yard: Str) -> Text { `.stop[aria-label="` + yard + `"]` }

// The lines under a yard's title, in the list of yards.
pub fn listed_score(tab: BrowserTab, yard: Str) -> List<Text> {
  tab.texts(css(card(yard) + " .score"))
}

pub fn listed_stars(tab: BrowserTab, yard: Str) -> Int { tab.count(css(card(yard) + " .earned")) }

// Starts the open yard over, which has this title, and says yes.
pub fn start_yard_over(tab: BrowserTab, yard: Str) {
  choose(tab, "Start {yard} over")
  tab.click("Erase")
}

pub fn goals(tab: BrowserTab) -> List<Text> { tab.texts(css(".scoreboard li")) }

pub fn star_count(tab: BrowserTab) -> Int { tab.count(css(".scoreboard .earned")) }

// Earns all three stars there, and stays.
pub fn solve_it_takes_two(tab: BrowserTab) {
  tab.visit("/?yard=it_takes_two")
  map_it_takes_two(tab)
  skim_trial(tab, "...S.")
  tab.click("Stay a while")
}

// The starters of each trial in the open yard, in order, such as "A AB". It pages through them.
pub fn trials(tab: BrowserTab) -> Text {
  if not tab.is_visible("Later trial") { return "" }
  while tab.is_enabled("Later trial") { tab.click("Later trial") }
  var found = List<Text>()
  loop {
    var starters = ""
    for dog, entry in entries(tab) {
      if entry == "started" { starters.add(initial(dog)) }
    }

    found.push(starters)
    if tab.is_disabled("Earlier trial") { return found.reversed().join(" ") }
    tab.click("Earlier trial")
  }
}

// What the page has to say about saved work and links.
pub fn notices(tab: BrowserTab) -> List<Text> { tab.texts(css(".warnings p")) }

pub fn saved_text(tab: BrowserTab) -> Text { tab.stored(:local, "casebooks") else "" }
