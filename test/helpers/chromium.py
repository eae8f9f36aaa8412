"""Serves the built page on the loopback address, and drives it in Chromium, for the scripts."""
import contextlib
import dataclasses
import functools
import http.server
import itertools
import json
import os
import shutil
import statistics
import subprocess
import tempfile
import threading
import time

# For each path that matches and has any length, points along it in the window's coordinates.
POINTS_ALONG = """selector => [...document.querySelectorAll(selector)]
  .filter(path => path.getTotalLength() > 0)
  .map(path => Array.from({length: 60}, (_, i) => {
    const point = path.getPointAtLength(path.getTotalLength() * (i + 0.5) / 60)
    const {x, y} = point.matrixTransform(path.getScreenCTM())
    return [x, y]
  }))"""

# The points that each path is drawn through, which include the very end of each tip.
CORNERS = """selector => [...document.querySelectorAll(selector)].map(path =>
  (path.getAttribute("d").match(/-?\\d+,-?\\d+/g) ?? []).map(pair => {
    const {x, y} = new DOMPoint(...pair.split(",").map(Number)).matrixTransform(path.getScreenCTM())
    return [x, y]
  }))"""

COLORS_AT = """async (png, lines) => {
  const bitmap = await createImageBitmap(new Blob([Uint8Array.from(atob(png), c => c.charCodeAt(0))]))
  const pen = new OffscreenCanvas(bitmap.width, bitmap.height).getContext("2d")
  pen.drawImage(bitmap, 0, 0)
  const {data, width} = pen.getImageData(0, 0, bitmap.width, bitmap.height)
  const start = ([x, y]) => 4 * (Math.floor(y * devicePixelRatio) * width + Math.floor(x * devicePixelRatio))
  return lines.map(points => points.map(point => [...data.slice(start(point), start(point) + 3)]))
}"""

FINISH_FADES = """() => document.getAnimations()
  .filter(animation => animation.effect.getComputedTiming().endTime < Infinity)
  .forEach(animation => animation.finish())"""


@dataclasses.dataclass
class Screen:
    """A device and its settings. `forced_colors` is "light" or "dark", and `font` is in pixels."""

    width: int
    height: int
    is_touch: bool = False
    font: int = 16
    forced_colors: str | None = None
    reduced_motion: str = "reduce"
    pixel_ratio: int = 1


def middle(box):
    return box["x"] + box["width"] / 2, box["y"] + box["height"] / 2


class Tab:
    """A tab of a Chromium that's driven over the DevTools protocol."""

    def __init__(self, chromium):
        self.chromium, self.ids, self.session, self.unread = chromium, itertools.count(1), {}, bytearray()
        target = self.send("Target.createTarget", url="about:blank")
        self.session = self.send("Target.attachToTarget", flatten=True, **target)

    def send(self, method, **params):
        request = {"id": next(self.ids), "method": method, "params": params, **self.session}
        self.chromium.stdin.write(json.dumps(request).encode() + b"\0")
        self.chromium.stdin.flush()
        while True:
            while b"\0" not in self.unread:
                more = self.chromium.stdout.read1()
                assert more, "Chromium has stopped"
                self.unread += more
            message, self.unread = self.unread.split(b"\0", 1)
            reply = json.loads(message)
            if reply.get("id") == request["id"]:
                assert "error" not in reply, reply
                return reply["result"]

    def call(self, function, *arguments):
        expression = f"({function})(...{json.dumps(arguments)})"
        reply = self.send("Runtime.evaluate", expression=expression, awaitPromise=True, returnByValue=True)
        assert "exceptionDetails" not in reply, reply
        return reply["result"].get("value")

    def wait_for(self, condition, *arguments):
        deadline = time.monotonic() + 60
        while not self.call(condition, *arguments):
            assert time.monotonic() < deadline, f"this never held: {condition} {arguments}"
            time.sleep(0.05)

    def wait_for_element(self, selector):
        self.wait_for("selector => !!document.querySelector(selector)", selector)

    def click(self, selector, until):
        self.call("selector => document.querySelector(selector).click()", selector)
        self.wait_for_element(until)

    def click_at(self, point, pointer="mouse"):
        press = {"x": point[0], "y": point[1], "button": "left", "clickCount": 1, "pointerType": pointer}
        for kind in ["mousePressed", "mouseReleased"]:
            self.send("Input.dispatchMouseEvent", type=kind, **press)
        self.settle()

    def press(self, *keys):
        for key in keys:
            self.send("Input.dispatchKeyEvent", type="keyDown", key=key, text="\r" if key == "Enter" else key)
            self.send("Input.dispatchKeyEvent", type="keyUp", key=key)
            self.settle()

    def settle(self):
        """Waits until the page has drawn what it's been sent."""
        self.call("async () => { for (const _ of [1, 2]) await new Promise(requestAnimationFrame) }")

    def texts(self, selector):
        return self.call("selector => [...document.querySelectorAll(selector)].map(it => it.textContent)", selector)

    def boxes(self, selector):
        return self.call("s => [...document.querySelectorAll(s)].map(it => it.getBoundingClientRect().toJSON())", selector)

    def emulate(self, screen):
        size = {"width": screen.width, "height": screen.height, "deviceScaleFactor": screen.pixel_ratio}
        self.send("Emulation.setDeviceMetricsOverride", mobile=screen.is_touch, **size)
        self.send("Emulation.setTouchEmulationEnabled", enabled=screen.is_touch, maxTouchPoints=5)
        self.send("Page.setFontSizes", fontSizes={"standard": screen.font})
        wishes = {"prefers-reduced-motion": screen.reduced_motion}
        if screen.forced_colors:
            wishes |= {"forced-colors": "active", "prefers-color-scheme": screen.forced_colors}
        self.send("Emulation.setEmulatedMedia", features=[{"name": name, "value": wishes[name]} for name in wishes])

    def visit(self, url, until):
        left = self.call("() => performance.timeOrigin")
        self.send("Page.navigate", url=url)
        self.wait_for("left => performance.timeOrigin != left", left)
        self.wait_for(until)

    def go_back(self):
        left = self.call("() => performance.timeOrigin")
        history = self.send("Page.getNavigationHistory")
        self.send("Page.navigateToHistoryEntry", entryId=history["entries"][history["currentIndex"] - 1]["id"])
        self.wait_for("left => performance.timeOrigin != left", left)

    def screenshot(self):
        self.call(FINISH_FADES)
        return self.send("Page.captureScreenshot", optimizeForSpeed=True)["data"]

    def pixels(self, lines):
        """The color on the screen at each point of each line."""
        return self.call(COLORS_AT, self.screenshot(), lines)

    def colors(self, selectors):
        """For each selector, the typical color on the screen along each path that it matches."""
        self.call(FINISH_FADES)
        matches = [self.call(POINTS_ALONG, selector) for selector in selectors]
        pixels = iter(self.pixels([line for lines in matches for line in lines]))
        return [[tuple(map(statistics.median, zip(*next(pixels)))) for _ in lines] for lines in matches]


@contextlib.contextmanager
def open_browser():
    """The process of a new browser that has nothing stored."""
    program = os.environ.get("CHROME_PATH") or next(
        filter(shutil.which, ["chromium", "chromium-browser", "google-chrome", "chrome-headless-shell"])
    )
    with tempfile.TemporaryDirectory(ignore_cleanup_errors=True) as profile:
        flags = ["--headless", "--remote-debugging-pipe", "--force-color-profile=srgb"]
        flags += ["--disable-background-networking", f"--user-data-dir={profile}"]
        # Root can't have Chromium's sandbox, and only this project's own page is opened.
        flags += ["--no-sandbox"] if os.geteuid() == 0 else []
        # The protocol's pipes are descriptors 3 and 4.
        command = ["sh", "-c", 'exec "$@" 3<&0 4>&1 </dev/null >/dev/null 2>&1', "sh", program, *flags]
        with subprocess.Popen(command, stdin=subprocess.PIPE, stdout=subprocess.PIPE) as chromium:
            try:
                yield chromium
            finally:
                chromium.terminate()


def serve_site():
    """Serves the folder that SITE names until the script ends, and returns its address."""

    class Files(http.server.SimpleHTTPRequestHandler):
        def log_message(self, *_):
            pass

    files = functools.partial(Files, directory=os.environ["SITE"])
    server = http.server.ThreadingHTTPServer(("127.0.0.1", 0), files)
    threading.Thread(target=server.serve_forever, daemon=True).start()
    return f"http://127.0.0.1:{server.server_port}"
