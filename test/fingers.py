#!/usr/bin/env python3
"""Taps the close look with fingers of several sizes.

A browser moves a finger's click onto a button that's near. A page test's finger has no size, so
this asks Chromium for the touches itself.
"""
import math
import signal
import time

from chromium import CORNERS, POINTS_ALONG, Screen, Tab, open_browser, serve_site

RADII = [1, 12, 25]

# A ticked path has an outline for each limb.
GRAY_COUNTS = """() => [...document.querySelectorAll(".side")].map(side =>
  [...side.querySelectorAll(".ticked")].flatMap(path => path.getAttribute("d").match(/M/g)).length)"""

# All that a button of the close look can change, apart from the ticks.
STANDING = """() => [
  [...document.querySelectorAll(".side h2, .score, footer h2")].map(it => it.textContent),
  [...document.querySelectorAll(".aside")].map(eye => eye.ariaPressed),
  localStorage["odd-basket-star"],
]"""

TICKED = """() => [...document.querySelectorAll(".side .ticked")].map(path => path.getAttribute("d"))"""


class Phone(Tab):
    def start_afresh(self, url, screen):
        self.visit("about:blank", until="() => true")
        self.send("Storage.clearDataForOrigin", origin=url.partition("/?")[0], storageTypes="local_storage")
        self.emulate(screen)
        self.visit(url)

    def touch(self, kind, *points, radius=12):
        fingers = [{"x": x, "y": y, "radiusX": radius, "radiusY": radius, "id": i} for i, (x, y) in enumerate(points)]
        self.send("Input.dispatchTouchEvent", type=kind, touchPoints=fingers)

    def tap(self, point, radius):
        self.touch("touchStart", point, radius=radius)
        self.touch("touchEnd")
        self.settle()

    def tap_middle(self, selector, radius):
        [box] = self.boxes(selector)
        self.tap((box["x"] + box["width"] / 2, box["y"] + box["height"] / 2), radius)

    def look_closer(self, radius):
        self.tap_middle(".look", radius)
        # The page would take a tap that came sooner for the rest of a double one.
        time.sleep(0.6)

    def gray_counts(self):
        return self.call(GRAY_COUNTS)


def check_tip_beside_clear_ticks(tab, address, radius):
    tab.start_afresh(f"{address}/?dive=42", Screen(390, 844, is_touch=True))
    tab.look_closer(radius)
    roots = [points[3] for points in tab.call(POINTS_ALONG, ".second .spine")]
    tab.tap(min(roots, key=sum), radius)
    assert tab.gray_counts() == [0, 5], tab.gray_counts()
    tab.tap((293, 608), radius)
    assert tab.gray_counts() == [0, 6], tab.gray_counts()
    tab.tap_middle(".second .controls > button:last-child", radius)
    assert tab.gray_counts() == [0, 0], tab.gray_counts()


def check_tip_beside_pick(tab, address, radius):
    tab.start_afresh(f"{address}/?dive=20", Screen(360, 640, is_touch=True))
    tab.press("2", "n")
    tab.look_closer(radius)
    tab.tap((260, 84), radius)
    assert (tab.gray_counts(), tab.texts(".score")) == ([1, 0], ["3 pearls"]), tab.gray_counts()
    for side in [".first", ".second"]:
        arms = tab.boxes(f"{side} .arm")
        assert max(arm["right"] for arm in arms) - min(arm["left"] for arm in arms) >= 240
    tab.tap_middle(".first .primary", radius)
    assert tab.texts("footer h2, .score") == ["6 pearls", "Found it! You win 3 pearls."]


def nearest_in(box, point):
    return min(max(point[0], box["left"]), box["right"]), min(max(point[1], box["top"]), box["bottom"])


def points_beside_buttons(tab):
    """The point of a limb that's nearest to any button, and for each button that's almost within a
    limb's reach, the point that's 3 pixels from it on the way there."""
    limbs = [point for arm in tab.call(CORNERS, ".side .spine") for point in arm]
    buttons = tab.boxes(".bench button")
    ways = [min((math.dist(nearest_in(box, it), it), nearest_in(box, it), it) for it in limbs) for box in buttons]
    points = [min(ways)[2]]
    for gap, edge, limb in ways:
        if gap < 20:
            points.append([start + (end - start) * 3 / gap for start, end in zip(edge, limb)])
    return [point for point in points if all(math.dist(nearest_in(box, point), point) > 1 for box in buttons)]


def check_limbs_only_tick(tab, address, width, height):
    """Off the buttons and within a limb's reach, any finger ticks what a mouse does, and no more."""
    tab.start_afresh(f"{address}/?dive=42", Screen(width, height, is_touch=True))
    for number, stranger in enumerate("1313311132", 1):
        tab.press("c")
        standing = tab.call(STANDING)
        points = points_beside_buttons(tab)
        for point in points if number in [1, 10] else points[:1]:
            point = [round(part) for part in point]
            tab.click_at(point)
            by_mouse = tab.call(TICKED)
            assert by_mouse, f"in round {number}, a mouse at {point} ticked nothing"
            for radius, expected in zip(RADII, [[], by_mouse, []]):
                tab.tap(point, radius)
                told = f"in round {number}, a finger of radius {radius} at {point}"
                assert tab.call(STANDING) == standing, f"{told} pressed a button"
                assert tab.call(TICKED) == expected, f"{told} didn't tick or untick its limb"
                assert tab.call("() => document.activeElement.matches('.back, dialog')"), f"{told} moved the focus"
        tab.click(".back", until=".aquarium:not(:has(.bench))")
        tab.press(stranger, "n")


def check_buttons_still_press(tab, address, radius):
    tab.start_afresh(f"{address}/?dive=42", Screen(390, 844, is_touch=True))
    tab.look_closer(radius)
    tip, clear = (293, 608), ".second .controls > button:last-child"
    [box] = tab.boxes(clear)

    # This is just on the button, and within the tip's reach.
    tab.tap(tip, radius)
    tab.tap((box["left"] + 2, tip[1]), radius)
    assert tab.gray_counts() == [0, 0], "the edge of a button didn't press it"

    # A finger that's dragged ticks nothing, and doesn't take the next press from a key.
    tab.tap(tip, radius)
    tab.touch("touchStart", tip, radius=radius)
    tab.touch("touchMove", (tip[0], tip[1] - 60), radius=radius)
    tab.touch("touchEnd")
    tab.settle()
    assert tab.gray_counts() == [0, 1], "a drag was taken for a tap"
    tab.call("selector => document.querySelector(selector).focus()", ".second .aside")
    tab.press("Enter")
    assert tab.gray_counts() == [0, 1] and tab.texts(".set-aside b") == ["2"], "a key was taken for a tap"

    # With no limb in reach, the browser still forgives a near miss.
    [box] = tab.boxes(".back")
    tab.tap((box["left"] + box["width"] / 2, box["top"] - 3), radius)
    assert tab.texts(".side h2") == [], "a near miss did nothing"


def check_finished_round(tab, address, radius):
    tab.start_afresh(f"{address}/?dive=42", Screen(360, 640, is_touch=True))
    tab.press("1", "c")
    for point in points_beside_buttons(tab):
        tab.tap(point, radius)
        assert (tab.texts(".side h2"), tab.gray_counts()) == (["2", "1"], [0, 0]), f"{point} pressed a button"


def check_pen_finger_and_mouse(tab, address, radius):
    tab.start_afresh(f"{address}/?dive=42", Screen(390, 844, is_touch=True))
    tab.look_closer(radius)
    tip = (293, 608)
    tab.click_at(tip, pointer="pen")
    assert tab.gray_counts() == [0, 1], "a pen didn't tick the tip"
    for expected in [[0, 0], [0, 1]]:
        tab.tap(tip, radius)
        assert tab.gray_counts() == expected, tab.gray_counts()

    # A touch that the browser cancels ticks nothing, and doesn't take the next click from a mouse.
    tab.touch("touchStart", tab.call(POINTS_ALONG, ".first .spine")[0][3], radius=radius)
    tab.touch("touchCancel")
    [box] = tab.boxes(".second .controls > button:last-child")
    tab.click_at((box["x"] + box["width"] / 2, box["y"] + box["height"] / 2))
    assert tab.gray_counts() == [0, 0], "a click was taken for the canceled touch"


def main():
    signal.signal(signal.SIGALRM, signal.default_int_handler)
    signal.alarm(480)

    address = serve_site()
    with open_browser(Phone) as tab:
        for size in [(360, 640), (390, 844), (844, 390)]:
            print("check_limbs_only_tick", *size, flush=True)
            check_limbs_only_tick(tab, address, *size)
        for check in [check_tip_beside_clear_ticks, check_tip_beside_pick, check_buttons_still_press, check_finished_round, check_pen_finger_and_mouse]:
            for radius in RADII:
                print(check.__name__, radius, flush=True)
                check(tab, address, radius)


main()
