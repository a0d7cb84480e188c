"""Serves the built page and drives Chromium, for the scripts in this folder.

A script imports `setUpModule`, which starts both, and opens a `Tab`.
"""
import json
import os
import shutil
import subprocess
import tempfile
import unittest
from functools import partial
from http.server import SimpleHTTPRequestHandler, ThreadingHTTPServer
from threading import Thread


class QuietHandler(SimpleHTTPRequestHandler):
    def log_message(self, *_):
        pass


class Chromium:
    """Speaks the DevTools protocol, over the pipes that Chromium expects as files 3 and 4."""

    def __init__(self, profile):
        program = os.environ.get("CHROME_PATH") or next(
            filter(shutil.which, ["chromium", "chromium-browser", "google-chrome"]), "chromium"
        )
        flags = ["--headless", "--remote-debugging-pipe", f"--user-data-dir={profile}"]
        if os.environ.get("STET_NO_BROWSER_SANDBOX"):
            flags.append("--no-sandbox")
        self.process = subprocess.Popen(
            ["sh", "-c", 'exec "$@" 3<&0 4>&1 </dev/null >/dev/null 2>&1', "sh", program, *flags],
            stdin=subprocess.PIPE,
            stdout=subprocess.PIPE,
        )
        self.calls = 0

    def send(self, method, session=None, **params):
        self.calls += 1
        message = {"id": self.calls, "method": method, "params": params}
        if session:
            message["sessionId"] = session
        self.process.stdin.write(json.dumps(message).encode() + b"\0")
        self.process.stdin.flush()

    def receive(self, is_wanted):
        while True:
            text = bytearray()
            while (byte := self.process.stdout.read(1)) != b"\0":
                assert byte, "Chromium has gone"
                text += byte
            if is_wanted(message := json.loads(text)):
                assert "error" not in message, message
                return message

    def call(self, method, session=None, **params):
        self.send(method, session, **params)
        return self.receive(lambda message: message.get("id") == self.calls)["result"]

    def close(self):
        self.send("Browser.close")
        self.process.communicate()


def setUpModule():
    global chromium, address
    site = partial(QuietHandler, directory=os.environ["SITE"])
    server = ThreadingHTTPServer(("127.0.0.1", 0), site)
    Thread(target=server.serve_forever, daemon=True).start()
    address = f"http://127.0.0.1:{server.server_port}"
    profile = tempfile.mkdtemp()
    unittest.addModuleCleanup(shutil.rmtree, profile, ignore_errors=True)
    chromium = Chromium(profile)
    unittest.addModuleCleanup(chromium.close)


class Tab:
    """A yard, with nothing saved. `preload` is JavaScript to run before the page's own."""

    def __init__(self, yard, preload=None):
        self.context = chromium.call("Target.createBrowserContext")
        target = chromium.call("Target.createTarget", url="about:blank", **self.context)
        self.session = chromium.call("Target.attachToTarget", flatten=True, **target)["sessionId"]
        self.command("Page.enable")
        if preload:
            self.command("Page.addScriptToEvaluateOnNewDocument", source=preload)
        chromium.send("Page.navigate", self.session, url=f"{address}/?yard={yard}")
        chromium.receive(lambda message: message.get("method") == "Page.loadEventFired")

    def __enter__(self):
        return self

    def __exit__(self, *_):
        chromium.call("Target.disposeBrowserContext", **self.context)

    def command(self, method, **params):
        return chromium.call(method, self.session, **params)

    def evaluate(self, expression):
        reply = self.command("Runtime.evaluate", expression=expression, awaitPromise=True)
        assert "exceptionDetails" not in reply, reply
        return reply["result"].get("value")

    def call(self, function, *args):
        """Calls a JavaScript function that answers in JSON."""
        return json.loads(self.evaluate(f"({function})(...{json.dumps(args)})"))

    def set_screen(self, width, height, font=16, has_scroll_bar=True):
        """`font` is the size that's chosen in the browser's settings."""
        screen = dict(width=width, height=height, deviceScaleFactor=1, mobile=False)
        self.command("Emulation.setScrollbarsHidden", hidden=not has_scroll_bar)
        self.command("Emulation.setDeviceMetricsOverride", **screen)
        self.command("Page.setFontSizes", fontSizes=dict(standard=font))

    def screenshot(self):
        """A PNG, in base 64."""
        return self.command("Page.captureScreenshot")["data"]

    def press(self, keys):
        """Presses each of these keys, and lets the page answer. A capital is pressed with Shift."""
        for key in keys:
            for kind in ["keyDown", "keyUp"]:
                modifiers = 8 if key.isupper() else 0
                self.command("Input.dispatchKeyEvent", type=kind, key=key, modifiers=modifiers)
            self.evaluate("scheduler.postTask(() => {})")

    def click(self, x, y):
        for kind in ["mousePressed", "mouseReleased"]:
            event = dict(type=kind, button="left", clickCount=1, x=x, y=y)
            self.command("Input.dispatchMouseEvent", **event)
