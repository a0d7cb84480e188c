#!/usr/bin/env python3
"""Lays out the built page with the browser's font enlarged, which a page test can't do.

`stet test --scripts` runs this.
"""
import sys
import unittest

sys.dont_write_bytecode = True
import sound  # This has the browser, and its tabs.
from grid import call

setUpModule = sound.setUpModule

# Where a press at the left, middle and right of a dog's house button would go.
HOUSE = """dog => {
  const door = document.querySelectorAll(".door")[dog];
  door.scrollIntoView({ block: "center" });
  const box = door.getBoundingClientRect();
  const xs = [box.left + 2, box.left + box.width / 2, box.right - 2];
  return JSON.stringify(xs.map(x => ({ x, y: box.top + box.height / 2 })));
}"""

INDOORS = """() => JSON.stringify([...document.querySelectorAll(".door")]
  .flatMap((door, dog) => door.ariaPressed == "true" ? [dog] : []))"""

# Each label's words, and where they begin and end.
RULER = """() => JSON.stringify([...document.querySelectorAll(".ruler > span")].map(label => {
  const range = document.createRange();
  range.selectNodeContents(label);
  const box = range.getBoundingClientRect();
  return [label.textContent, box.left, box.right];
}))"""


def set_screen(tab, width, font):
    """A phone's scroll bar takes no room, so there's none here either."""
    screen = dict(width=width, height=800, deviceScaleFactor=1, mobile=False)
    sound.browser.call("Emulation.setScrollbarsHidden", tab.session, hidden=True)
    sound.browser.call("Emulation.setDeviceMetricsOverride", tab.session, **screen)
    sound.browser.call("Page.setFontSizes", tab.session, fontSizes=dict(standard=font))
    assert tab.evaluate("getComputedStyle(document.documentElement).fontSize") == f"{font}px"


def press(tab, point):
    for kind in ["mousePressed", "mouseReleased"]:
        event = dict(type=kind, button="left", clickCount=1, **point)
        sound.browser.call("Input.dispatchMouseEvent", tab.session, **event)


class LargeText(unittest.TestCase):
    def test_a_press_anywhere_across_a_house_button_takes_just_that_dog_indoors(self):
        for width, font in [(360, 24), (412, 20), (320, 16), (320, 24)]:
            with self.subTest(width=width, font=font), sound.Tab() as tab:
                set_screen(tab, width, font)
                for dog in range(10):
                    for point in call(tab, HOUSE, dog):
                        press(tab, point)
                        self.assertEqual(call(tab, INDOORS), [dog])
                        press(tab, point)

    def test_no_label_on_the_ruler_touches_the_next(self):
        with sound.Tab() as tab:
            set_screen(tab, 360, 24)
            tab.press(["m", *"adg", "s", "Escape"])
            labels = call(tab, RULER)
            self.assertEqual([words for words, _, _ in labels], ["Siren", *"12345"])
            for (_, _, end), (_, start, _) in zip(labels, labels[1:]):
                self.assertGreater(start - end, 2)


if __name__ == "__main__":
    unittest.main()
