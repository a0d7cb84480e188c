import test_tabs { BrowserTab, css, open_blank_tab }
import ../huskies { name }
import ../playing { Silence, summary, turn_to }
import ../rules/ear { Dog }
import ../sound/speaker { Speaker }

with test_tabs, Speaker = Silence {}

// The yard of ten, where the dogs stand closest together. The whole map is in the window.
fn open_crowded_map(width: Int) -> BrowserTab {
  tab = open_blank_tab()
  tab.resize(width, 1700)
  tab.add_touch_screen()
  tab.visit("/?yard=long_night")
  tab
}

test "a tap on the name of a dog opens its page, and draws nothing" {
  tab = open_crowded_map(360)
  label = css(".token .name", text: "Cinder")
  box = tab.bounding_box(label)
  tab.finger_down(label, box.width / 2.0, box.height - 1.0)
  tab.finger_up()
  expect tab.count(css(".arrow")) == 0 and summary(tab).starts_with("Cinder")
}

// A point on a dog's button, in pixels from the top left corner of one of its parts.
data Spot { part: Text, x: F64, y: F64 }

// The name and the threshold stick out from the face, so these are where a dog reaches farthest.
fn outskirts(tab: BrowserTab, dog: Dog) -> List<Spot> {
  label = css("[aria-label='Study {name(dog)}'] .name")
  badge = css("[aria-label='Study {name(dog)}'] .needs")
  (words, disc) = (tab.bounding_box(label), tab.bounding_box(badge))
  [
    Spot { part: label, x: words.width / 2.0, y: 1.0 },
    Spot { part: label, x: words.width / 2.0, y: words.height - 1.0 },
    Spot { part: badge, x: 2.0, y: disc.height / 2.0 },
    Spot { part: badge, x: disc.width - 2.0, y: disc.height / 2.0 },
  ]
}

test "a shaky click on any part of any dog opens its page, and draws nothing" {
  set_time_limit(2m)
  tab = open_crowded_map(each(320, 1280))
  for dog in 0..10 {
    for spot in outskirts(tab, dog) {
      turn_to(tab, name((dog + 5) % 10))
      tab.point_at(spot.part, spot.x, spot.y)
      tab.pointer_down()
      tab.point_at(spot.part, spot.x + 1.0, spot.y)
      tab.pointer_up()
      expect tab.count(css(".arrow")) == 0 and summary(tab).starts_with(name(dog))
    }
  }
}

test "an arrow that's let go on any part of any dog goes to that dog" {
  set_time_limit(2m)
  tab = open_crowded_map(each(320, 1280))
  for dog in 0..10 {
    friend = name((dog + 5) % 10)
    for at, spot in outskirts(tab, dog) {
      tab.hover("Study {friend}")
      tab.pointer_down()
      tab.point_at(spot.part, spot.x, spot.y)
      tab.pointer_up()

      // Every other stroke erases the one before.
      drawn = if at % 2 == 0 { 1 } else { 0 }
      expect tab.count(css(".arrow")) == drawn
      expect tab.count(css(".arrow[data-link='{friend} to {name(dog)}']")) == drawn
    }
  }
}
