"""Plays the built page in Chromium, for what a page test can't do to a browser."""
import contextlib
import functools
import hashlib
import http.server
import json
import math
import os
import shutil
import signal
import subprocess
import sys
import tempfile
import threading
import time

# As in the page tests, this has its cup at (1, 1) and its ruffle at (-1, 1).
KNOWN_OYSTER = {"seed": 3, "paths": [], "marks": [], "is_over": False}

# A rough clockwise circle around the middle seven stitches.
THE_SEVEN = [(2.6 * math.cos(turn), 2.6 * math.sin(turn)) for turn in range(6)]


class QuietHandler(http.server.SimpleHTTPRequestHandler):
    def log_message(self, *_):
        pass


@contextlib.contextmanager
def open_tab(*flags):
    """Serves the site on the loopback address, and gives a tab in which to play it."""
    signal.signal(signal.SIGALRM, lambda *_: sys.exit("the script ran out of time"))
    signal.alarm(300)
    handler = functools.partial(QuietHandler, directory=os.environ["SITE"])
    server = http.server.ThreadingHTTPServer(("127.0.0.1", 0), handler)
    threading.Thread(target=server.serve_forever, daemon=True).start()
    program = os.environ.get("CHROME_PATH") or shutil.which("chromium") or "google-chrome"
    if os.geteuid() == 0:
        flags += ("--no-sandbox",)  # Chromium has no sandbox for root.

    with tempfile.TemporaryDirectory(ignore_cleanup_errors=True) as profile:
        # Chromium takes its commands on descriptor 3, and answers on 4.
        browser = subprocess.Popen(
            ["sh", "-c", 'exec "$@" 3<&0 4>&1 >/dev/null 2>&1', "sh", program, "--headless"]
            + ["--remote-debugging-pipe", f"--user-data-dir={profile}", *flags],
            stdin=subprocess.PIPE,
            stdout=subprocess.PIPE,
        )
        try:
            yield Tab(browser, f"http://127.0.0.1:{server.server_port}/")
        finally:
            browser.terminate()
            browser.wait()


class Tab:
    def __init__(self, browser, address):
        self.browser, self.address = browser, address
        self.calls, self.unread, self.session = 0, b"", {}
        target = self.call("Target.createTarget", url="about:blank")
        self.session = self.call("Target.attachToTarget", flatten=True, **target)
        self.call("Page.enable")

    def call(self, method, **params):
        self.calls += 1
        command = {"id": self.calls, "method": method, "params": params, **self.session}
        self.browser.stdin.write(json.dumps(command).encode() + b"\0")
        self.browser.stdin.flush()
        while True:
            while b"\0" not in self.unread:
                self.unread += self.browser.stdout.read1() or sys.exit("Chromium has ended")
            text, _, self.unread = self.unread.partition(b"\0")
            reply = json.loads(text)
            if reply.get("id") == self.calls:
                assert "error" not in reply, (method, reply["error"])
                return reply["result"]

    def evaluate(self, code):
        reply = self.call("Runtime.evaluate", expression=code, awaitPromise=True, returnByValue=True)
        assert "exceptionDetails" not in reply, (code, reply["exceptionDetails"])
        return reply["result"].get("value")

    def wait_for(self, condition):
        while not self.evaluate(f"Boolean({condition})"):
            time.sleep(0.02)

    def next_frames(self):
        self.evaluate("new Promise(done => requestAnimationFrame(() => requestAnimationFrame(done)))")

    def reduce_motion(self):
        """Has the beetle walk and the fabric settle at once."""
        reduced = {"name": "prefers-reduced-motion", "value": "reduce"}
        self.call("Emulation.setEmulatedMedia", features=[reduced])

    def resize(self, width, height):
        size = {"width": width, "height": height, "deviceScaleFactor": 1, "mobile": False}
        self.call("Emulation.setDeviceMetricsOverride", **size)

    def resume(self, **changes):
        """Opens a new oyster shell with seed 3, or one whose save has these changes."""
        basket = {"latest": "oyster", "games": [["oyster", {**KNOWN_OYSTER, **changes}]]}
        self.call("Page.navigate", url=self.address + "icon.svg")
        self.wait_for("location.pathname == '/icon.svg'")
        self.evaluate(f"localStorage.workbasket = {json.dumps(json.dumps(basket))}")
        self.open_page()

    def open_page(self):
        self.evaluate("window.isOld = true")
        self.call("Page.navigate", url=self.address)
        self.wait_for("!window.isOld && document.querySelector('canvas')")
        self.next_frames()

    def text(self, selector):
        return self.evaluate(f"document.querySelector({selector!r}).textContent")

    def picture(self):
        """Gives a digest of what the canvas shows."""
        self.next_frames()
        pixels = self.evaluate("document.querySelector('canvas').toDataURL()")
        return hashlib.sha256(pixels.encode()).hexdigest()

    def click(self, label):
        buttons = "[...document.querySelectorAll('button:enabled')]"
        button = f"{buttons}.find(it => it.textContent == {label!r})"
        self.wait_for(button)
        self.evaluate(f"{button}.click()")
        self.next_frames()

    def draw(self, line):
        """Drags the mouse through these points, which are in grooves from the chart's middle."""
        box = self.evaluate("document.querySelector('canvas').getBoundingClientRect().toJSON()")
        scale = min(box["width"] / 16.26, box["height"] / 15)  # This is the oyster shell's size.
        steps = [("mousePressed", line[0])] + [("mouseMoved", it) for it in line[1:]]
        for kind, (x, y) in steps + [("mouseReleased", line[-1])]:
            x, y = box["x"] + box["width"] / 2 + x * scale, box["y"] + box["height"] / 2 + y * scale
            self.call("Input.dispatchMouseEvent", type=kind, x=x, y=y, button="left", clickCount=1)
        self.next_frames()
