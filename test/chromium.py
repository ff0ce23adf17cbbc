"""Drives the built site in Chromium, since a page test can't force colors or set a font size."""
import base64
import functools
import http.server
import json
import os
import shutil
import tempfile
import threading
import time
from subprocess import PIPE, Popen

from pixels import rows_of

# The fifteen sizes of screen, as in site/src/player.tests.
SIZES = [
    (320, 568), (360, 640), (375, 550), (390, 800), (390, 844), (600, 700), (768, 1024),
    (568, 300), (640, 400), (667, 320), (700, 600), (740, 300), (800, 390), (844, 340), (1280, 600),
]

# Frames come only when they're asked for, so a flight goes the same way on any machine.
FRAMES_BY_HAND = """{
  let now = 0, waiting = [];
  const onPaint = requestAnimationFrame.bind(window);
  window.painted = () => new Promise(done => onPaint(() => onPaint(done)));
  window.requestAnimationFrame = callback => waiting.push(callback);
  window.nextFrame = async milliseconds => {
    now += milliseconds;
    for (const callback of waiting.splice(0)) callback(now);
    await new Promise(done => setTimeout(done));
  };
}"""


class QuietFiles(http.server.SimpleHTTPRequestHandler):
    def log_message(self, *_):
        pass


class Tab:
    """Use it in a `with`, which ends the browser and the server."""

    def __enter__(self):
        files = functools.partial(QuietFiles, directory=os.environ["SITE"])
        self.server = http.server.ThreadingHTTPServer(("127.0.0.1", 0), files)
        threading.Thread(target=self.server.serve_forever, daemon=True).start()

        self.profile = tempfile.TemporaryDirectory(ignore_cleanup_errors=True)
        program = os.environ.get("CHROME") or shutil.which("chromium") or os.environ["CHROME_PATH"]
        flags = ["--headless", "--disable-gpu", "--disable-dev-shm-usage", "--mute-audio"]
        flags += ["--disable-background-networking", "--disable-smooth-scrolling"]
        flags += ["--remote-debugging-pipe", f"--user-data-dir={self.profile.name}"]
        flags += ["--no-sandbox"] if os.environ.get("STET_NO_BROWSER_SANDBOX") else []

        # Chromium takes its commands on descriptor 3, and answers on 4.
        command = ["sh", "-c", 'exec "$@" 3<&0 4>&1 </dev/null >/dev/null 2>&1', "sh", program]
        self.browser = Popen(command + flags, stdin=PIPE, stdout=PIPE)
        self.unread, self.session = b"", {}
        target = self.send("Target.createTarget", url="about:blank")
        self.session = self.send("Target.attachToTarget", flatten=True, **target)
        self.send("Page.enable")
        self.send("Page.addScriptToEvaluateOnNewDocument", source=FRAMES_BY_HAND)
        return self

    def __exit__(self, *_):
        self.browser.stdin.close()
        self.browser.wait()
        self.server.shutdown()
        self.profile.cleanup()

    def send(self, method, **params):
        message = {"id": 1, "method": method, "params": params, **self.session}
        self.browser.stdin.write(json.dumps(message).encode() + b"\0")
        self.browser.stdin.flush()
        while True:
            while b"\0" not in self.unread:
                more = self.browser.stdout.read1()
                assert more, "Chromium has stopped"
                self.unread += more
            text, self.unread = self.unread.split(b"\0", 1)
            reply = json.loads(text)
            if "id" in reply:
                assert "result" in reply, reply
                return reply["result"]

    def run(self, script):
        options = {"awaitPromise": True, "returnByValue": True}
        reply = self.send("Runtime.evaluate", expression=script, **options)
        assert "exceptionDetails" not in reply, reply
        return reply["result"].get("value")

    def resize(self, width, height):
        size = {"width": width, "height": height, "deviceScaleFactor": 1, "mobile": False}
        self.send("Emulation.setDeviceMetricsOverride", **size)

    def force_colors(self, theme, is_on=True):
        features = {"forced-colors": "active" if is_on else "none", "prefers-color-scheme": theme}
        listed = [{"name": name, "value": value} for name, value in features.items()]
        self.send("Emulation.setEmulatedMedia", features=listed)

    def set_font_size(self, size):
        self.send("Page.setFontSizes", fontSizes={"standard": size})

    def set_touch_screen(self, is_on):
        self.send("Emulation.setTouchEmulationEnabled", enabled=is_on)

    def open_title(self):
        self.run("window.isOld = true")
        self.send("Page.navigate", url=f"http://127.0.0.1:{self.server.server_port}/")
        assert becomes_true(lambda: self.run("!window.isOld && !!document.querySelector('.title')"))
        self.run("nextFrame(0)")

    def texts(self, selector):
        return self.run(f"{matches(selector)}.map(each => each.textContent)")

    def boxes(self, selector):
        """The left, top, right and bottom of each match."""
        return self.run(
            f"{matches(selector)}.map(each => each.getBoundingClientRect())"
            ".map(box => [box.left, box.top, box.right, box.bottom])"
        )

    def button(self, label):
        """The box of the first button whose words begin so."""
        words = self.texts("button")
        return next(box for box, text in zip(self.boxes("button"), words) if text.startswith(label))

    def click(self, box):
        point = middle(box)
        for kind in ["mousePressed", "mouseReleased"]:
            self.send("Input.dispatchMouseEvent", type=kind, button="left", clickCount=1, **point)

    def tap(self, box):
        self.touch("touchStart", middle(box))
        self.touch("touchEnd")
        self.run("painted()")

    def wheel(self, box, down):
        self.send("Input.dispatchMouseEvent", type="mouseWheel", deltaX=0, deltaY=down, **middle(box))
        self.run("painted()")

    def drag(self, box, down):
        """Scrolls with a finger, which stops before it lifts, so that nothing is flung."""
        start = middle(box)
        self.touch("touchStart", start)
        for share in [0.5, 1]:
            self.touch("touchMove", {**start, "y": start["y"] - share * down})
        time.sleep(0.15)
        self.touch("touchEnd")
        self.run("painted()")

    def touch(self, kind, *points):
        self.send("Input.dispatchTouchEvent", type=kind, touchPoints=points)

    def press(self, key):
        for kind in ["keyDown", "keyUp"]:
            self.send("Input.dispatchKeyEvent", type=kind, key=key)

    def pass_ticks(self, count):
        """A frame is up to seven ticks long, and a little over, so that rounding loses none."""
        for done in range(0, count, 7):
            self.run(f"nextFrame({min(count - done, 7) * 1000 / 30 + 0.001})")

    def fly(self, beats, until):
        """Takes off, begins a beat in each of these ticks, and stops after that many."""
        for tick, next_tick in zip(beats, beats[1:] + [until]):
            self.press(" ")
            self.pass_ticks(next_tick - tick)

    def glide_to_the_report(self):
        assert becomes_true(lambda: self.pass_ticks(30) or self.texts(".report"), seconds=120)

    def screenshot(self, **options):
        self.run("document.getAnimations().forEach(each => each.finish())")
        return base64.b64decode(self.send("Page.captureScreenshot", **options)["data"])

    def picture(self, selector):
        """Pictures an element, and returns a function that gives the rows of a box in it."""
        left, top, right, bottom = (round(edge) for edge in self.boxes(selector)[0])
        x, y = left - 4, top - 4
        clip = {"x": x, "y": y, "width": right + 4 - x, "height": bottom + 4 - y, "scale": 1}
        rows = rows_of(self.screenshot(clip=clip))
        return lambda box: [
            row[round(box[0]) - x : round(box[2]) - x]
            for row in rows[round(box[1]) - y : round(box[3]) - y]
        ]


def matches(selector):
    return f"[...document.querySelectorAll({json.dumps(selector)})]"


def middle(box):
    left, top, right, bottom = box
    return {"x": (left + right) / 2, "y": (top + bottom) / 2}


def becomes_true(condition, seconds=20):
    deadline = time.monotonic() + seconds
    while not condition():
        if time.monotonic() > deadline:
            return False
        time.sleep(0.02)
    return True
