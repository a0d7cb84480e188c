#!/usr/bin/env python3
"""Lays out the built page with the browser's font enlarged, which a page test can't do.

`stet test --scripts` runs this.
"""
import sys
import unittest

sys.dont_write_bytecode = True
from browser import Tab, setUpModule

# Where a press at the left, middle and right of a dog's house button would go.
HOUSE = """dog => {
  const door = document.querySelectorAll(".door")[dog];
  door.scrollIntoView({ block: "center" });
  const box = door.getBoundingClientRect();
  const xs = [box.left + 2, box.left + box.width / 2, box.right - 2];
  return JSON.stringify(xs.map(x => ({ x, y: box.top + box.height / 2 })));
}"""

INDOORS = """() => JSON.stringify([...document.querySelectorAll(".door")]
  .flatMap((door, dog) => door.ariaPressed == "true" ? [dog] : []))"""

# Each label's words, and where they begin and end.
RULER = """() => JSON.stringify([...document.querySelectorAll(".ruler > span")].map(label => {
  const range = document.createRange();
  range.selectNodeContents(label);
  const box = range.getBoundingClientRect();
  return [label.textContent, box.left, box.right];
}))"""

# All that's wrong with the dogs' names and house buttons, wherever they are on the page.
FAULTS = """() => {
  const faults = [], page = document.documentElement;
  if (page.scrollWidth > page.clientWidth) faults.push("the page scrolls sideways");
  const range = document.createRange();
  const words = name => (range.selectNodeContents(name.lastChild), range.getBoundingClientRect());
  const parts = [
    ...[...document.querySelectorAll(".door")].map(it => [it, it.getBoundingClientRect()]),
    ...[...document.querySelectorAll(".tag > span, .who, .map .name")].map(it => [it, words(it)]),
  ];
  const blocks = [...document.querySelectorAll(".tag, .dog, .track, .token, .needs, .panel-head > *")]
    .map(it => [it, it.getBoundingClientRect()]);
  const say = it => `${it.className} ${it.ariaLabel ?? it.textContent}`;
  const meet = (a, b) => Math.min(a.right, b.right) - Math.max(a.left, b.left) > 0.1
    && Math.min(a.bottom, b.bottom) - Math.max(a.top, b.top) > 0.1;
  for (const [part, box] of parts) {
    const panel = part.closest(".panel").getBoundingClientRect();
    if (box.left < panel.left || box.right > panel.right) faults.push(`${say(part)} is cut off`);
    for (const [other, its] of [...parts, ...blocks]) {
      if (!other.contains(part) && meet(box, its)) faults.push(`${say(part)} meets ${say(other)}`);
    }
  }
  return JSON.stringify(faults);
}"""

# A yard of each size, and sirens that give it a long chorus.
YARDS = {
    "first_snow": "d",
    "it_takes_two": "d",
    "two_sleds": "ad",
    "the_gossip": "g",
    "old_hands": "ef",
    "large-0": "abf",
}


def widths(font):
    """Some phones, and each side of the widths at which the page changes its layout."""
    return [320, 340, 360, 390, 412, 480, 40 * font - 1, 40 * font, 64 * font - 1, 64 * font, 1920]


def lay_out(tab, width, font):
    """A phone's scroll bar takes no room, so there's none here either."""
    tab.set_screen(width, 800, font, has_scroll_bar=False)
    assert tab.evaluate("getComputedStyle(document.documentElement).fontSize") == f"{font}px"


class LargeText(unittest.TestCase):
    def assert_labels_apart(self, tab):
        labels = tab.call(RULER)
        for (_, _, end), (_, start, _) in zip(labels, labels[1:]):
            self.assertGreater(start - end, 2)

    def test_a_press_anywhere_across_a_house_button_takes_just_that_dog_indoors(self):
        for width, font in [(360, 24), (412, 20), (320, 16), (320, 24)]:
            with self.subTest(width=width, font=font), Tab("long_night") as tab:
                lay_out(tab, width, font)
                for dog in range(10):
                    for point in tab.call(HOUSE, dog):
                        tab.click(**point)
                        self.assertEqual(tab.call(INDOORS), [dog])
                        tab.click(**point)

    def test_no_label_on_the_ruler_touches_the_next(self):
        with Tab("long_night") as tab:
            lay_out(tab, 360, 24)
            tab.press(["m", *"adg", "s", "Escape"])
            self.assertEqual([words for words, _, _ in tab.call(RULER)], ["Siren", *"12345"])
            self.assert_labels_apart(tab)

    def test_every_name_and_house_button_is_whole_and_uncovered_at_any_width_and_font(self):
        for yard, sirens in YARDS.items():
            with Tab(yard) as tab:
                tab.press(["m", *sirens, "s", "Escape"])
                for font in [16, 18, 20, 22, 24]:
                    for width in widths(font):
                        with self.subTest(yard=yard, width=width, font=font):
                            lay_out(tab, width, font)
                            self.assertEqual(tab.call(FAULTS), [])
                            self.assert_labels_apart(tab)


if __name__ == "__main__":
    unittest.main()
