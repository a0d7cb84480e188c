#!/usr/bin/env python3
"""Looks at the timeline's grid lines in pictures of the built page.

They're a background, which a page test can't see. `stet test --scripts` runs this.
"""
import sys
import unittest

sys.dont_write_bytecode = True
from browser import Tab, setUpModule

WIDTHS = [320, 360, 414, 639, 640, 1024, 1280, 1920]

# The sirens of some trials in The Long Night that leave a dog quiet, and the columns that each has.
TRIALS = {"a": 3, "bcde": 4, "bd": 5}

# With the howls and the words left blank, any mark on a track is a grid line.
MEASURE = """() => {
  const track = document.querySelector(".track:has(.howl)");
  const quiet = [...document.querySelectorAll(".absent")];
  for (const howl of document.querySelectorAll(".howl")) howl.style.visibility = "hidden";
  for (const words of quiet) words.style.color = "transparent";
  const range = document.createRange();
  const around = words => (range.selectNodeContents(words), range.getBoundingClientRect());
  return JSON.stringify([track.getBoundingClientRect(), quiet.map(around)]);
}"""

# For each box, the pixels along its middle that aren't the panel's color.
FIND_MARKS = """async (png, boxes) => {
  const bytes = Uint8Array.from(atob(png), letter => letter.charCodeAt());
  const picture = await createImageBitmap(new Blob([bytes]));
  const canvas = new OffscreenCanvas(picture.width, picture.height).getContext("2d");
  canvas.drawImage(picture, 0, 0);
  canvas.fillStyle = getComputedStyle(document.querySelector(".panel")).backgroundColor;
  canvas.fillRect(0, 0, 1, 1);
  const color = (x, y) => canvas.getImageData(x, y, 1, 1).data.join();
  return JSON.stringify(boxes.map(box => {
    const xs = Array.from({ length: box.width }, (_, at) => Math.round(box.x) + at);
    return xs.filter(x => color(x, box.y + box.height / 2) != color(0, 0));
  }));
}"""


class Grid(unittest.TestCase):
    def check(self, tab, width, columns):
        tab.set_screen(width, 1400)
        track, words = tab.call(MEASURE)
        marks, *crossings = tab.call(FIND_MARKS, tab.screenshot(), [track, *words])

        # A line that falls between two pixels is shared by them.
        lines = [x for x in marks if x - 1 not in marks]
        edges = [track["x"] + track["width"] * at / columns for at in range(columns)]
        self.assertEqual(len(lines), columns, lines)
        for line, edge in zip(lines, edges):
            self.assertAlmostEqual(line, edge, delta=1.5)
        self.assertTrue(words)
        self.assertEqual(crossings, [[]] * len(words))

    def test_a_line_begins_each_column_and_none_crosses_stayed_quiet(self):
        for sirens, columns in TRIALS.items():
            with Tab("long_night") as tab:
                tab.press(["m", *sirens, "s", "Escape"])
                for width in WIDTHS:
                    with self.subTest(sirens=sirens, width=width):
                        self.check(tab, width, columns)


if __name__ == "__main__":
    unittest.main()
