import test_tabs { BrowserTab, css, open_blank_tab }
import ../playing { Silence, summary }
import ../sound/speaker { Speaker }

with test_tabs, Speaker = Silence {}

// The yard of ten, where the dogs stand closest together.
fn open_crowded_map(width: Int) -> BrowserTab {
  tab = open_blank_tab()
  tab.resize(width, 800)
  tab.add_touch_screen()
  tab.visit("/?yard=long_night")
  tab
}

test "a tap on the name of a dog opens its page, and draws nothing" {
  tab = open_crowded_map(360)
  label = css(".token .name", text: "Cinder")
  box = tab.bounding_box(label)
  tab.finger_down(label, box.width / 2.0, box.height - 1.0)
  tab.finger_up()
  expect tab.count(css(".arrow")) == 0 and summary(tab).starts_with("Cinder")
}
