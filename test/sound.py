#!/usr/bin/env python3
"""Plays the built page in Chromium, and measures the sound that its synthesizer really makes.

A page test can't hear, so this is a script. `stet test --scripts` runs it.
"""
import json
import sys
import unittest
from pathlib import Path

sys.dont_write_bytecode = True
from browser import Tab, setUpModule

RECORDER = Path(__file__).with_name("recorder.js").read_text()

# Each dog's key, and its note in hertz.
NOTES = dict(a=440, b=659, c=330, d=220, e=523, f=262, g=587, h=392, i=784, j=294)

EVERYONE = "".join(NOTES)

# Amplitudes, where 1 is the most that a loudspeaker can be given.
AUDIBLE = 0.01
SILENT = 0.0005


class RecordedTab(Tab):
    """The Long Night, with its sound and clock on a tape. Times are in seconds from when it opened."""

    def __init__(self):
        super().__init__("long_night", preload=RECORDER)

    def tape(self, method, *args):
        return self.evaluate(f"tape.{method}(...{json.dumps(args)})")

    def press(self, keys, gap=0):
        """Presses each of these keys, and waits after each."""
        for key in keys:
            super().press([key])
            self.wait(gap)

    def wait(self, seconds):
        self.tape("wait", seconds)

    def note(self, dog, start, end):
        """How loud this dog's note is, give or take half a semitone."""
        return self.tape("level", NOTES[dog] * 0.97, NOTES[dog] * 1.03, start, end)


# Picking a starter makes it yip, so these wait 3 seconds before the siren. Beat 0 then comes at 3.9
# seconds, and beat 1 at 4.8. Biscuit sets off Echo and Hazel, and that chorus ends at 6.6.
class Sound(unittest.TestCase):
    def notes_heard(self, tab, start, end):
        return "".join(dog for dog in NOTES if tab.note(dog, start, end) > AUDIBLE)

    def assert_silent(self, tab, start):
        self.assertEqual(tab.tape("oscillators"), 0)
        tab.tape("finish")
        self.assertLess(tab.tape("peak", start, 20), SILENT)

    def test_each_dog_yips_and_then_howls_on_its_own_note(self):
        for dog in NOTES:
            with self.subTest(dog), RecordedTab() as tab:
                tab.press(dog + EVERYONE.replace(dog, "").upper())
                tab.wait(3)
                tab.press("s", 3)
                tab.tape("finish")
                self.assertGreater(tab.tape("peak", 0, 0.5), AUDIBLE)

                # A rough voice has overtones on other dogs' notes, but nothing below its own.
                self.assertEqual(min(self.notes_heard(tab, 5.3, 5.7), key=NOTES.get), dog)

    def test_the_siren_comes_first_and_each_voice_lasts_from_its_beat_to_the_end(self):
        with RecordedTab() as tab:
            # Hazel goes indoors, since her first overtone would be taken for Inka's note.
            tab.press("Hb")
            tab.wait(3)
            tab.press("s", 6)
            tab.tape("finish")
            self.assertLess(tab.tape("peak", 2.5, 2.95), SILENT)
            self.assertGreater(tab.tape("level", 600, 1100, 3.3, 3.8), AUDIBLE)
            self.assertEqual(self.notes_heard(tab, 4.5, 4.75), "b")
            self.assertEqual(self.notes_heard(tab, 6.2, 6.55), "be")

            # The drum is lower than any voice.
            beats = [3.0, 3.9, 4.8, 5.7]
            drums = [tab.tape("level", 50, 150, at - 0.05, at + 0.2) > AUDIBLE for at in beats]
            self.assertEqual(drums, [False, True, True, False])

    def test_all_ten_at_once_are_loud_but_never_clip(self):
        # What's pressed just as their first notes peak: nothing, the siren, or ten new yips.
        for keys in ["", "s", "x" + EVERYONE + "s"]:
            with self.subTest(keys), RecordedTab() as tab:
                tab.press(EVERYONE)
                tab.press("s", 1.2)
                tab.press(keys)
                tab.wait(5)
                tab.tape("finish")
                self.assertTrue(0.3 < (peak := tab.tape("peak", 0, 20)) < 1, peak)

    def test_a_chorus_dies_away_and_leaves_nothing_running(self):
        with RecordedTab() as tab:
            tab.press("b", 3)
            tab.press("s", 3)
            self.assertGreater(tab.tape("oscillators"), 0)
            tab.wait(3)
            self.assert_silent(tab, 9)

    def test_so_does_one_that_is_cut_short(self):
        # These skip, clear, mute, and take Aspen indoors.
        for key in ["Escape", "x", "m", "A"]:
            with self.subTest(key), RecordedTab() as tab:
                tab.press("b", 3)
                tab.press("s", 1.3)
                tab.press([key], 2.5)
                self.assert_silent(tab, 6.8)
                self.assertGreater(tab.tape("peak", 4, 4.3), AUDIBLE)
                self.assertEqual(self.notes_heard(tab, 5.5, 5.9), "")

    def test_whenever_a_chorus_is_cut_short_it_fades_at_once(self):
        # From the siren's first rise to the last dog's entry. Mute and Skip take turns.
        for turn, moment in enumerate([0.1, 0.2, 0.4, 0.6, 0.95, 1.2, 1.85, 2.2]):
            with self.subTest(moment), RecordedTab() as tab:
                tab.press("b", 3)
                tab.press("s", moment)
                tab.press([["m", "Escape"][turn % 2]], 1)
                tab.tape("finish")
                cut = 3 + moment
                before = tab.tape("peak", cut - 0.1, cut + 0.1)
                self.assertLess(tab.tape("peak", cut + 0.5, cut + 1), before / 2)

    def test_muting_stops_the_siren(self):
        with RecordedTab() as tab:
            tab.press("b", 3)
            tab.press("s", 0.1)
            tab.press("m", 2)
            tab.tape("finish")
            self.assertLess(tab.tape("level", 600, 1100, 3.5, 3.8), AUDIBLE)

    def test_a_muted_page_makes_no_sound_at_all(self):
        with RecordedTab() as tab:
            tab.press("mbs", 2)
            self.assert_silent(tab, 0)

    def test_sound_that_was_suspended_is_woken(self):
        with RecordedTab() as tab:
            tab.press("a", 1)
            tab.tape("suspend")
            tab.press("b", 1)
            self.assertEqual(tab.tape("state"), "running")


if __name__ == "__main__":
    unittest.main()
