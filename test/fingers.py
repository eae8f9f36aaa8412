#!/usr/bin/env python3
"""Taps the close look with fingers of several sizes.

A browser moves a finger's click onto a button that's near. A page test's finger has no size, so
this asks Chromium for the touches itself.
"""
import signal
import time

from chromium import POINTS_ALONG, Screen, Tab, open_page, serve_site

RADII = [1, 12, 25]

# A ticked path has an outline for each limb.
GRAY_COUNTS = """() => [...document.querySelectorAll(".side")].map(side =>
  [...side.querySelectorAll(".ticked")].flatMap(path => path.getAttribute("d").match(/M/g)).length)"""


class Phone(Tab):
    def touch(self, kind, *points, radius=12):
        fingers = [{"x": x, "y": y, "radiusX": radius, "radiusY": radius, "id": i} for i, (x, y) in enumerate(points)]
        self.send("Input.dispatchTouchEvent", type=kind, touchPoints=fingers)

    def tap(self, point, radius):
        self.touch("touchStart", point, radius=radius)
        self.touch("touchEnd")
        self.settle()

    def tap_middle(self, selector, radius):
        [box] = self.boxes(selector)
        self.tap((box["x"] + box["width"] / 2, box["y"] + box["height"] / 2), radius)

    def look_closer(self, radius):
        self.tap_middle(".look", radius)
        # The page would take a tap that came sooner for the rest of a double one.
        time.sleep(0.6)

    def gray_counts(self):
        return self.call(GRAY_COUNTS)


def check_tip_beside_clear_ticks(address, radius):
    with open_page(f"{address}/?dive=42", Screen(390, 844, is_touch=True), Phone) as tab:
        tab.look_closer(radius)
        roots = [points[3] for points in tab.call(POINTS_ALONG, ".second .spine")]
        tab.tap(min(roots, key=sum), radius)
        assert tab.gray_counts() == [0, 5], tab.gray_counts()
        tab.tap((293, 608), radius)
        assert tab.gray_counts() == [0, 6], tab.gray_counts()
        tab.tap_middle(".second .controls > button:last-child", radius)
        assert tab.gray_counts() == [0, 0], tab.gray_counts()


def check_tip_beside_pick(address, radius):
    with open_page(f"{address}/?dive=20", Screen(360, 640, is_touch=True), Phone) as tab:
        tab.press("2", "n")
        tab.look_closer(radius)
        tab.tap((260, 84), radius)
        assert (tab.gray_counts(), tab.texts(".score")) == ([1, 0], ["3 pearls"]), tab.gray_counts()
        for side in [".first", ".second"]:
            arms = tab.boxes(f"{side} .arm")
            assert max(arm["right"] for arm in arms) - min(arm["left"] for arm in arms) >= 240
        tab.tap_middle(".first .primary", radius)
        assert tab.texts("footer h2, .score") == ["6 pearls", "Found it! You win 3 pearls."]


def main():
    signal.signal(signal.SIGALRM, signal.default_int_handler)
    signal.alarm(480)

    address = serve_site()
    for check in [check_tip_beside_clear_ticks, check_tip_beside_pick]:
        for radius in RADII:
            print(check.__name__, radius, flush=True)
            check(address, radius)


main()
