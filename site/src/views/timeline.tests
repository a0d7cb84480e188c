import test_tabs { BoundingBox, BrowserTab, css, open_tab, wait }
import ../playing { Silence, draw, entries, first_hint, set_up, skim_trial }
import ../sound/speaker { Speaker }
import ../stage { beat_length }

with test_tabs, Speaker = Silence {}

// Four trials in The Long Night.
const to_beat_3 = ".SSSS....."
const to_beat_1 = ".SSSS..I.."
const unanswered = "S........."
const to_beat_5 = "S..S..S..."

fn ruler(tab: BrowserTab) -> Text { tab.texts(css(".ruler > span")).join(" ") }

fn is_near(a: F64, b: F64) -> Bool { (a - b).abs() < 0.5 }

// The columns that a box fills from edge to edge, with a "#" for each and a "." for the others.
fn filled(box: BoundingBox, track: BoundingBox, count: Int) -> Text {
  edges = List.filled_by(count + 1, at => track.x + track.width * F64(at) / F64(count))
  from = edges.find_where(x => is_near(x, box.x)) else return "begins inside a column"
  to = edges.find_where(x => is_near(x, box.x + box.width)) else return "ends inside a column"
  ".".repeat(from) + "#".repeat(to - from) + ".".repeat(count - to)
}

// Each dog's howl as it's laid out, or else the words on its row. This also checks that the
// ruler's columns are equal, and share the whole track.
fn picture(tab: BrowserTab) -> List<Text> {
  tracks = tab.bounding_boxes(css(".track"))
  labels = tab.bounding_boxes(css(".ruler > span"))
  for at, label in labels {
    expect filled(label, tracks[0], labels.size)
      == ".".repeat(at) + "#" + ".".repeat(labels.size - at - 1)
  }

  var rows = entries(tab)
  for dog, track in tracks {
    howl = css("li:nth-child({dog + 1}) .howl")
    if tab.count(howl) > 0 {
      rows[dog] = filled(tab.bounding_box(howl), track, labels.size)
    }
  }

  rows
}

test "there's a column for the siren, and for each beat on which a dog joined" {
  tab = open_tab("/?yard=long_night")
  skim_trial(tab, to_beat_3)
  expect ruler(tab) == "Siren 1 2 3"
  expect picture(tab) == [
    "stayed quiet", "####", "####", "####", "####", "..##", "stayed quiet", ".###", ".###", "...#",
  ]
}

test "a chorus that's over by beat 1 has an empty third column" {
  tab = open_tab("/?yard=long_night")
  skim_trial(tab, to_beat_1)
  expect ruler(tab) == "Siren 1 2"
  expect picture(tab) == [
    "stayed quiet", "##.", "##.", "##.", "##.", "stayed quiet", "stayed quiet", "indoors", ".#.",
    "stayed quiet",
  ]
  hatching = tab.bounding_box(css("li:nth-child(8) .track.indoors"))
  expect filled(hatching, tab.bounding_box(css(".ruler")), 3) == "###"
}

test "a starter that nobody joins fills the first of three columns" {
  tab = open_tab("/?yard=long_night")
  skim_trial(tab, unanswered)
  expect ruler(tab) == "Siren 1 2"
  rows = picture(tab)
  expect rows[0] == "#.." and rows.count(row => row == "stayed quiet") == 9
}

test "a long chorus fits a phone" {
  tab = open_tab("/?yard=long_night")
  tab.resize(360, 740)
  skim_trial(tab, to_beat_5)
  expect ruler(tab) == "Siren 1 2 3 4 5"
  expect picture(tab) == [
    "######", "..####", ".#####", "######", "...###", "....##", "######", "...###", "..####",
    ".....#",
  ]

  // Each label keeps inside its own column, and so does each entry's number.
  for part in ["html", ".timeline", ".ruler > span", ".howl"] {
    expect not tab.overflows_horizontally(css(part))
  }
}

test "the longest chorus that a yard can have has a column for each dog" {
  tab = open_tab("/?yard=it_takes_two")
  skim_trial(tab, "...S.")
  expect ruler(tab) == "Siren 1 2 3 4"
  expect picture(tab) == [".####", "...##", "....#", "#####", "..###"]
}

test "the panel keeps its size, whichever trial is brought back and however" {
  set_time_limit(2m)
  tab = open_tab("/?yard=long_night")
  var pictures = List<List<Text>>()
  for letters in [to_beat_3, to_beat_1, unanswered, to_beat_5] {
    skim_trial(tab, letters)
    pictures.push(picture(tab))
  }

  panel = css("section[aria-label=Trials]")
  size = tab.bounding_box(panel)
  expect ruler(tab) == "Siren 1 2 3 4 5"
  for (at, labels) in [(2, "Siren 1 2"), (1, "Siren 1 2"), (0, "Siren 1 2 3")] {
    tab.click("Earlier trial")
    expect ruler(tab) == labels and picture(tab) == pictures[at]
    now = tab.bounding_box(panel)
    expect is_near(now.height, size.height) and is_near(now.width, size.width)
  }

  tab.click("Logbook")
  tab.click("Trial 2")
  expect ruler(tab) == "Siren 1 2" and picture(tab) == pictures[1]
  tab.reload()
  expect tab.is_visible("Trial 4 of 4")
  expect ruler(tab) == "Siren 1 2 3 4 5" and picture(tab) == pictures[3]
}

test "the height of a row goes by the number of dogs" {
  (yard, height) = each(("first_snow", 38.4), ("old_hands", 24.0), ("long_night", 22.1))
  tab = open_tab("/?yard={yard}")
  skim_trial(tab, "S")
  expect tab.bounding_boxes(css(".track")).all(row => is_near(row.height, height))
}

test "the trial that catches out a wrong guess is fitted too" {
  tab = open_tab("/")
  draw(tab, "CA CD DB DC")
  tab.click("Check my map")
  tab.click("Skip")
  expect ruler(tab) == "Siren 1 2"
  expect picture(tab) == ["##.", ".#.", "indoors", "indoors"]
}

test "so is an old trial that a check goes back to" {
  tab = open_tab("/?yard=it_takes_two")
  for letters in ["...S.", ".S..."] { skim_trial(tab, letters) }
  expect ruler(tab) == "Siren 1 2"
  draw(tab, "DA AB AC AD AE")
  tab.click("Check my map")
  expect tab.is_visible("Trial 1 of 2") and ruler(tab) == "Siren 1 2 3 4"
}

test "so is a trial that's sounded from a hint" {
  tab = open_tab("/?yard=long_night")
  _ = first_hint(tab)
  tab.click("Sound it for Biscuit, Cinder, Denali and Echo")
  expect ruler(tab) == "Siren 1 2"
  wait(10s)
  expect ruler(tab) == "Siren 1 2 3"
}

test "a column comes with its beat, so the ruler doesn't give away the ending" {
  tab = open_tab("/?yard=long_night")
  is_replay = each(false, true)
  if is_replay { skim_trial(tab, to_beat_5) } else { set_up(tab, to_beat_5) }
  tab.click("Sound the siren")
  wait(beat_length / 2)
  for (labels, now) in [
    ("Siren 1 2", ""), ("Siren 1 2", "Siren"), ("Siren 1 2", "1"), ("Siren 1 2", "2"),
    ("Siren 1 2 3", "3"), ("Siren 1 2 3 4", "4"), ("Siren 1 2 3 4 5", "5"),
  ] {
    expect ruler(tab) == labels and tab.texts(css(".ruler .now")).join("") == now
    wait(beat_length)
  }

  wait(5s)
  expect ruler(tab) == "Siren 1 2 3 4 5" and not tab.is_visible("Skip")
}

test "nothing is cut off from a wild yard's chorus of eight beats, on the narrowest phone" {
  tab = open_tab("/?yard=large-0")
  tab.resize(320, 640)
  skim_trial(tab, "SS...S....")
  expect ruler(tab) == "Siren 1 2 3 4 5 6 7"
  expect picture(tab) == [
    "########", "########", "..######", ".....###", "...#####", "########", ".......#", "......##",
    ".#######", "....####",
  ]
  for part in [".timeline", ".howl"] { expect not tab.overflows_horizontally(css(part)) }
}
