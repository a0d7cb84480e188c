#!/usr/bin/env python3
"""Plays the built page in Chromium, and measures the sound that its synthesizer really makes.

A page test can't hear, so this is a script. `stet test --scripts` runs it.
"""
import json
import os
import shutil
import subprocess
import tempfile
import unittest
from functools import partial
from http.server import SimpleHTTPRequestHandler, ThreadingHTTPServer
from pathlib import Path
from threading import Thread

RECORDER = Path(__file__).with_name("recorder.js").read_text()

# Each dog's key, and its note in hertz.
NOTES = dict(a=440, b=659, c=330, d=220, e=523, f=262, g=587, h=392, i=784, j=294)

EVERYONE = "".join(NOTES)

# Amplitudes, where 1 is the most that a loudspeaker can be given.
AUDIBLE = 0.01
SILENT = 0.0005


class QuietHandler(SimpleHTTPRequestHandler):
    def log_message(self, *_):
        pass


class Chromium:
    """Speaks the DevTools protocol, over the pipes that Chromium expects as files 3 and 4."""

    def __init__(self, profile):
        program = os.environ.get("CHROME_PATH") or next(
            filter(shutil.which, ["chromium", "chromium-browser", "google-chrome"]), "chromium"
        )
        flags = ["--headless", "--remote-debugging-pipe", f"--user-data-dir={profile}"]
        if os.environ.get("STET_NO_BROWSER_SANDBOX"):
            flags.append("--no-sandbox")
        self.process = subprocess.Popen(
            ["sh", "-c", 'exec "$@" 3<&0 4>&1 </dev/null >/dev/null 2>&1', "sh", program, *flags],
            stdin=subprocess.PIPE,
            stdout=subprocess.PIPE,
        )
        self.calls = 0

    def send(self, method, session=None, **params):
        self.calls += 1
        message = {"id": self.calls, "method": method, "params": params}
        if session:
            message["sessionId"] = session
        self.process.stdin.write(json.dumps(message).encode() + b"\0")
        self.process.stdin.flush()

    def receive(self, is_wanted):
        while True:
            text = bytearray()
            while (byte := self.process.stdout.read(1)) != b"\0":
                assert byte, "Chromium has gone"
                text += byte
            if is_wanted(message := json.loads(text)):
                assert "error" not in message, message
                return message

    def call(self, method, session=None, **params):
        self.send(method, session, **params)
        return self.receive(lambda message: message.get("id") == self.calls)["result"]

    def close(self):
        self.send("Browser.close")
        self.process.communicate()


def setUpModule():
    global browser, address
    site = partial(QuietHandler, directory=os.environ["SITE"])
    server = ThreadingHTTPServer(("127.0.0.1", 0), site)
    Thread(target=server.serve_forever, daemon=True).start()
    address = f"http://127.0.0.1:{server.server_port}"
    profile = tempfile.mkdtemp()
    unittest.addModuleCleanup(shutil.rmtree, profile, ignore_errors=True)
    browser = Chromium(profile)
    unittest.addModuleCleanup(browser.close)


class Tab:
    """A yard, with nothing saved. Times are in seconds from when it opened."""

    def __init__(self, yard="long_night"):
        self.context = browser.call("Target.createBrowserContext")
        target = browser.call("Target.createTarget", url="about:blank", **self.context)
        self.session = browser.call("Target.attachToTarget", flatten=True, **target)["sessionId"]
        browser.call("Page.enable", self.session)
        browser.call("Page.addScriptToEvaluateOnNewDocument", self.session, source=RECORDER)
        browser.send("Page.navigate", self.session, url=f"{address}/?yard={yard}")
        browser.receive(lambda message: message.get("method") == "Page.loadEventFired")

    def __enter__(self):
        return self

    def __exit__(self, *_):
        browser.call("Target.disposeBrowserContext", **self.context)

    def evaluate(self, expression):
        reply = browser.call(
            "Runtime.evaluate", self.session, expression=expression, awaitPromise=True
        )
        assert "exceptionDetails" not in reply, reply
        return reply["result"].get("value")

    def tape(self, method, *args):
        return self.evaluate(f"tape.{method}(...{json.dumps(args)})")

    def press(self, keys, gap=0):
        """Presses each of these keys, and waits after each. A capital is pressed with Shift."""
        for key in keys:
            for kind in ["keyDown", "keyUp"]:
                event = dict(type=kind, key=key, modifiers=8 if key.isupper() else 0)
                browser.call("Input.dispatchKeyEvent", self.session, **event)
            self.tape("wait", gap)

    def wait(self, seconds):
        self.tape("wait", seconds)

    def note(self, dog, start, end):
        """How loud this dog's note is, give or take half a semitone."""
        return self.tape("level", NOTES[dog] * 0.97, NOTES[dog] * 1.03, start, end)


# Picking a starter makes it yip, so these wait 3 seconds before the siren. Beat 0 then comes at 3.9
# seconds, and beat 1 at 4.8. Biscuit sets off Echo and Hazel, and that chorus ends at 6.6.
class Sound(unittest.TestCase):
    def notes_heard(self, tab, start, end):
        return "".join(dog for dog in NOTES if tab.note(dog, start, end) > AUDIBLE)

    def assert_silent(self, tab, start):
        self.assertEqual(tab.tape("oscillators"), 0)
        tab.tape("finish")
        self.assertLess(tab.tape("peak", start, 20), SILENT)

    def test_each_dog_yips_and_then_howls_on_its_own_note(self):
        for dog in NOTES:
            with self.subTest(dog), Tab() as tab:
                tab.press(dog + EVERYONE.replace(dog, "").upper())
                tab.wait(3)
                tab.press("s", 3)
                tab.tape("finish")
                self.assertGreater(tab.tape("peak", 0, 0.5), AUDIBLE)

                # A rough voice has overtones on other dogs' notes, but nothing below its own.
                self.assertEqual(min(self.notes_heard(tab, 5.3, 5.7), key=NOTES.get), dog)

    def test_the_siren_comes_first_and_each_voice_lasts_from_its_beat_to_the_end(self):
        with Tab() as tab:
            # Hazel goes indoors, since her first overtone would be taken for Inka's note.
            tab.press("Hb")
            tab.wait(3)
            tab.press("s", 6)
            tab.tape("finish")
            self.assertLess(tab.tape("peak", 2.5, 2.95), SILENT)
            self.assertGreater(tab.tape("level", 600, 1100, 3.3, 3.8), AUDIBLE)
            self.assertEqual(self.notes_heard(tab, 4.5, 4.75), "b")
            self.assertEqual(self.notes_heard(tab, 6.2, 6.55), "be")

            # The drum is lower than any voice.
            beats = [3.0, 3.9, 4.8, 5.7]
            drums = [tab.tape("level", 50, 150, at - 0.05, at + 0.2) > AUDIBLE for at in beats]
            self.assertEqual(drums, [False, True, True, False])

    def test_all_ten_at_once_are_loud_but_never_clip(self):
        # What's pressed just as their first notes peak: nothing, the siren, or ten new yips.
        for keys in ["", "s", "x" + EVERYONE + "s"]:
            with self.subTest(keys), Tab() as tab:
                tab.press(EVERYONE)
                tab.press("s", 1.2)
                tab.press(keys)
                tab.wait(5)
                tab.tape("finish")
                self.assertTrue(0.3 < (peak := tab.tape("peak", 0, 20)) < 1, peak)

    def test_a_chorus_dies_away_and_leaves_nothing_running(self):
        with Tab() as tab:
            tab.press("b", 3)
            tab.press("s", 3)
            self.assertGreater(tab.tape("oscillators"), 0)
            tab.wait(3)
            self.assert_silent(tab, 9)

    def test_so_does_one_that_is_cut_short(self):
        # These skip, clear, mute, and take Aspen indoors.
        for key in ["Escape", "x", "m", "A"]:
            with self.subTest(key), Tab() as tab:
                tab.press("b", 3)
                tab.press("s", 1.3)
                tab.press([key], 2.5)
                self.assert_silent(tab, 6.8)
                self.assertGreater(tab.tape("peak", 4, 4.3), AUDIBLE)
                self.assertEqual(self.notes_heard(tab, 5.5, 5.9), "")

    def test_whenever_a_chorus_is_cut_short_it_fades_at_once(self):
        # From the siren's first rise to the last dog's entry. Mute and Skip take turns.
        for turn, moment in enumerate([0.1, 0.2, 0.4, 0.6, 0.95, 1.2, 1.85, 2.2]):
            with self.subTest(moment), Tab() as tab:
                tab.press("b", 3)
                tab.press("s", moment)
                tab.press([["m", "Escape"][turn % 2]], 1)
                tab.tape("finish")
                cut = 3 + moment
                before = tab.tape("peak", cut - 0.1, cut + 0.1)
                self.assertLess(tab.tape("peak", cut + 0.5, cut + 1), before / 2)

    def test_muting_stops_the_siren(self):
        with Tab() as tab:
            tab.press("b", 3)
            tab.press("s", 0.1)
            tab.press("m", 2)
            tab.tape("finish")
            self.assertLess(tab.tape("level", 600, 1100, 3.5, 3.8), AUDIBLE)

    def test_a_muted_page_makes_no_sound_at_all(self):
        with Tab() as tab:
            tab.press("mbs", 2)
            self.assert_silent(tab, 0)

    def test_sound_that_was_suspended_is_woken(self):
        with Tab() as tab:
            tab.press("a", 1)
            tab.tape("suspend")
            tab.press("b", 1)
            self.assertEqual(tab.tape("state"), "running")


if __name__ == "__main__":
    unittest.main()
