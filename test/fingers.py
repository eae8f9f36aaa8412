#!/usr/bin/env python3
"""Taps the close look with fingers of several sizes.

A browser moves a finger's click onto a button that's near. A page test's finger has no size, so
this asks Chromium for the touches itself.
"""
import math
import time

from helpers.chromium import CORNERS, POINTS_ALONG, Screen, middle
from helpers.game import STRANGERS_OF_DIVE_42, Game, run_checks

RADII = [1, 12, 25]

# On the tall phone, this tip of number 2 is 8 pixels from that side's "Clear ticks".
TIP, CLEAR_TICKS = (293, 608), ".second .controls > button:last-child"

# A ticked path has an outline for each limb.
GRAY_COUNTS = """() => [...document.querySelectorAll(".side")].map(side =>
  [...side.querySelectorAll(".ticked")].flatMap(path => path.getAttribute("d").match(/M/g)).length)"""

# All that a button of the close look can change, apart from the ticks.
STANDING = """() => [
  [...document.querySelectorAll(".side h2, .score, footer h2")].map(it => it.textContent),
  [...document.querySelectorAll(".aside")].map(eye => eye.ariaPressed),
  localStorage["odd-basket-star"],
]"""

TICKED = """() => [...document.querySelectorAll(".side .ticked")].map(path => path.getAttribute("d"))"""


class Phone(Game):
    def touch(self, kind, *points, radius=12):
        fingers = [{"x": x, "y": y, "radiusX": radius, "radiusY": radius, "id": i} for i, (x, y) in enumerate(points)]
        self.send("Input.dispatchTouchEvent", type=kind, touchPoints=fingers)

    def tap(self, point, radius):
        self.touch("touchStart", point, radius=radius)
        self.touch("touchEnd")
        self.settle()

    def tap_middle(self, selector, radius):
        [box] = self.boxes(selector)
        self.tap(middle(box), radius)

    def look_closer(self, radius):
        self.tap_middle(".look", radius)
        # The page would take a tap that came sooner for the rest of a double one.
        time.sleep(0.6)

    def gray_counts(self):
        return self.call(GRAY_COUNTS)


def check_tip_beside_clear_ticks(tab, radius):
    tab.look_closer(radius)
    roots = [points[3] for points in tab.call(POINTS_ALONG, ".second .spine")]
    tab.tap(min(roots, key=sum), radius)
    assert tab.gray_counts() == [0, 5], tab.gray_counts()
    tab.tap(TIP, radius)
    assert tab.gray_counts() == [0, 6], tab.gray_counts()
    tab.tap_middle(CLEAR_TICKS, radius)
    assert tab.gray_counts() == [0, 0], tab.gray_counts()


def check_tip_beside_pick(tab, radius):
    tab.follow("/?dive=20")
    tab.press("2", "n")
    tab.look_closer(radius)
    tab.tap((260, 84), radius)
    assert (tab.gray_counts(), tab.texts(".score")) == ([1, 0], ["3 pearls"]), tab.gray_counts()
    for side in [".first", ".second"]:
        arms = tab.boxes(f"{side} .arm")
        assert max(arm["right"] for arm in arms) - min(arm["left"] for arm in arms) >= 240
    tab.tap_middle(".first .primary", radius)
    assert tab.texts("footer h2, .score") == ["6 pearls", "Found it! You win 3 pearls."]


def nearest_in(box, point):
    return min(max(point[0], box["left"]), box["right"]), min(max(point[1], box["top"]), box["bottom"])


def points_beside_buttons(tab):
    """The point of a limb that's nearest to any button, and for each button that's almost within a
    limb's reach, the point that's 3 pixels from it on the way there."""
    limbs = [point for arm in tab.call(CORNERS, ".side .spine") for point in arm]
    buttons = tab.boxes(".bench button")
    ways = [min((math.dist(nearest_in(box, it), it), nearest_in(box, it), it) for it in limbs) for box in buttons]
    points = [min(ways)[2]]
    for gap, edge, limb in ways:
        if gap < 20:
            points.append([start + (end - start) * 3 / gap for start, end in zip(edge, limb)])
    return [point for point in points if all(math.dist(nearest_in(box, point), point) > 1 for box in buttons)]


def check_limbs_only_tick(tab):
    """Off the buttons and within a limb's reach, any finger ticks what a mouse does, and no more."""
    for number, stranger in enumerate(STRANGERS_OF_DIVE_42, 1):
        tab.press("c")
        standing = tab.call(STANDING)
        points = points_beside_buttons(tab)
        for point in points if number in [1, 10] else points[:1]:
            point = [round(part) for part in point]
            tab.click_at(point)
            by_mouse = tab.call(TICKED)
            assert by_mouse, f"in round {number}, a mouse at {point} ticked nothing"
            for radius, expected in zip(RADII, [[], by_mouse, []]):
                tab.tap(point, radius)
                told = f"in round {number}, a finger of radius {radius} at {point}"
                assert tab.call(STANDING) == standing, f"{told} pressed a button"
                assert tab.call(TICKED) == expected, f"{told} didn't tick or untick its limb"
                assert tab.call("() => document.activeElement.matches('.back, dialog')"), f"{told} moved the focus"
        tab.leave_close_look()
        tab.press(stranger, "n")


def check_buttons_still_press(tab, radius):
    tab.look_closer(radius)
    [box] = tab.boxes(CLEAR_TICKS)

    # This is just on the button, and within the tip's reach.
    tab.tap(TIP, radius)
    tab.tap((box["left"] + 2, TIP[1]), radius)
    assert tab.gray_counts() == [0, 0], "the edge of a button didn't press it"

    # A finger that's dragged ticks nothing, and doesn't take the next press from a key.
    tab.tap(TIP, radius)
    tab.touch("touchStart", TIP, radius=radius)
    tab.touch("touchMove", (TIP[0], TIP[1] - 60), radius=radius)
    tab.touch("touchEnd")
    tab.settle()
    assert tab.gray_counts() == [0, 1], "a drag was taken for a tap"
    tab.call("selector => document.querySelector(selector).focus()", ".second .aside")
    tab.press("Enter")
    assert tab.gray_counts() == [0, 1] and tab.texts(".set-aside b") == ["2"], "a key was taken for a tap"

    # With no limb in reach, the browser still forgives a near miss.
    [box] = tab.boxes(".back")
    tab.tap((middle(box)[0], box["top"] - 3), radius)
    assert tab.texts(".side h2") == [], "a near miss did nothing"


def check_finished_round(tab, radius):
    tab.press("1", "c")
    for point in points_beside_buttons(tab):
        tab.tap(point, radius)
        assert (tab.texts(".side h2"), tab.gray_counts()) == (["2", "1"], [0, 0]), f"{point} pressed a button"


def check_pen_finger_and_mouse(tab, radius):
    tab.look_closer(radius)
    tab.click_at(TIP, pointer="pen")
    assert tab.gray_counts() == [0, 1], "a pen didn't tick the tip"
    for expected in [[0, 0], [0, 1]]:
        tab.tap(TIP, radius)
        assert tab.gray_counts() == expected, tab.gray_counts()

    # A touch that the browser cancels ticks nothing, and doesn't take the next click from a mouse.
    tab.touch("touchStart", tab.call(POINTS_ALONG, ".first .spine")[0][3], radius=radius)
    tab.touch("touchCancel")
    [box] = tab.boxes(CLEAR_TICKS)
    tab.click_at(middle(box))
    assert tab.gray_counts() == [0, 0], "a click was taken for the canceled touch"


SMALL, TALL, SIDEWAYS = [Screen(*size, is_touch=True) for size in [(360, 640), (390, 844), (844, 390)]]
CHECKS_OF_EACH_FINGER = [
    (check_tip_beside_clear_ticks, TALL),
    (check_tip_beside_pick, SMALL),
    (check_buttons_still_press, TALL),
    (check_finished_round, SMALL),
    (check_pen_finger_and_mouse, TALL),
]

run_checks(
    [(check_limbs_only_tick, phone) for phone in [SMALL, TALL, SIDEWAYS]]
    + [(check, phone, radius) for check, phone in CHECKS_OF_EACH_FINGER for radius in RADII],
    Phone,
)
