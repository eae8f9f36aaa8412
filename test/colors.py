#!/usr/bin/env python3
"""Checks what the built page dims and colors, from the pixels that Chromium paints.

A page test can't read an SVG's colors. This asks the page only where its lines are, so it doesn't
matter which style sheet or rule colors them.
"""
import colorsys
import itertools

from helpers.chromium import Screen
from helpers.game import Game, run_checks

ANIMALS = [1, 2, 3]
ARMS = [0, 1, 2, 3, 4]

# Where each animal is drawn, in the tank and in a close look at the first two.
TANK = {number: f".animal:nth-child({number})" for number in ANIMALS}
CLOSE = {1: ".side.first", 2: ".side.second"}


class PaintedTab(Game):
    """A tab whose arms' colors can be read."""

    def still_the_water(self):
        if not self.boxes(".still"):
            self.click("[aria-label='Still the water']", until=".still")

    def arm_colors(self, drawings=TANK):
        places = list(itertools.product(drawings, ARMS))
        found = self.colors([f"{drawings[number]} .arm-{arm} .spine" for number, arm in places])
        return {place: color for place, [color] in zip(places, found)}

    def arm_strengths(self, drawings=TANK):
        """How far each arm stands out from the water behind it."""
        show = "value => document.querySelectorAll('.star').forEach(star => star.style.visibility = value)"
        self.call(show, "hidden")
        water = self.arm_colors(drawings)
        self.call(show, "")
        arms = self.arm_colors(drawings)
        return {place: max(abs(a - b) for a, b in zip(arms[place], water[place])) for place in arms}


def check_dimmed(before, after, dimmed):
    """Just the arms at the places in `dimmed` are much fainter than they were, and than the rest."""
    weakest_lit = min(strength for place, strength in after.items() if place not in dimmed)
    for place, strength in after.items():
        told = f"(animal, arm) {place} stood out by {before[place]}, and now by {strength}"
        if place in dimmed:
            assert strength < 0.4 * min(before[place], weakest_lit), f"not dimmed: {told}"
        else:
            assert strength > 0.9 * before[place] > 60, f"faint: {told}"


def check_lamp_and_eye(tab):
    tab.still_the_water()
    plain = tab.arm_strengths()
    tab.click(".lamp", until=".lamp:disabled")
    lamplit = tab.arm_strengths()
    # This round's twig moves from arm 0 to arm 1.
    check_dimmed(plain, lamplit, list(itertools.product(ANIMALS, [2, 3, 4])))

    tab.click("[aria-label='Set aside number 2']", until=".aside[aria-pressed='true']")
    aside = tab.arm_strengths()
    lit_arms = {place: aside[place] for place in itertools.product(ANIMALS, [0, 1])}
    check_dimmed(lamplit, lit_arms, [(2, 0), (2, 1)])


def is_gray(color):
    return max(color) - min(color) < 40 and 80 < min(color) < 180


def check_gray(tab, drawings, ticked):
    colors = tab.arm_colors(drawings)
    assert [place for place, color in colors.items() if is_gray(color)] == ticked, f"the arms are {colors}"


def check_close_look(tab):
    tab.still_the_water()
    tab.click(".look", until=".bench")
    plain = tab.arm_strengths(CLOSE)
    tab.click(".second .aside", until=".set-aside")
    check_dimmed(plain, tab.arm_strengths(CLOSE), [])
    tab.click(".second .aside", until=".second .aside[aria-pressed='false']")
    tab.leave_close_look()
    tab.click(".lamp", until=".lamp:disabled")
    tab.click(".look", until=".bench")
    check_dimmed(plain, tab.arm_strengths(CLOSE), list(itertools.product(CLOSE, [2, 3, 4])))

    # One ticked arm is lit, and the other is shaded.
    ticked = [(1, 0), (2, 2)]
    for number, arm in ticked:
        tab.tick_arm(CLOSE[number], arm)
    check_gray(tab, CLOSE, ticked)
    strengths = tab.arm_strengths(CLOSE)
    shaded = max(strengths[place] for place in itertools.product(CLOSE, [3, 4]))
    assert 2.4 * shaded < strengths[2, 2] < 0.85 * strengths[1, 0], f"the arms stand out by {strengths}"
    tab.leave_close_look()
    check_gray(tab, TANK, ticked)


def hue(color):
    return 360 * colorsys.rgb_to_hsv(*color)[0]


def hue_gap(one, other):
    return abs((hue(one) - hue(other) + 180) % 360 - 180)


def is_gold(color):
    _, saturation, brightness = colorsys.rgb_to_hsv(*color)
    return 38 <= hue(color) <= 54 and saturation > 0.25 and brightness > 220


def check_ending(tab):
    tab.still_the_water()
    tab.click("[aria-label='Basket star 1']", until=".comparison")
    tab.wait_for("() => document.querySelectorAll('.animal .twig').length >= 3")
    *twigs, charted = tab.colors([f".animal:nth-child({n}) .twig" for n in ANIMALS] + [".comparison .twig"])
    assert all(len(found) == 1 and is_gold(found[0]) for found in twigs), f"the animals' twigs are {twigs}"
    assert len(charted) == 2 and all(map(is_gold, charted)), f"the chart's twigs are {charted}"

    arms = tab.arm_colors()
    for place, other in itertools.combinations(arms, 2):
        told = f"(animal, arm) {place} is {arms[place]}, and {other} is {arms[other]}"
        if place[1] == other[1]:
            assert hue_gap(arms[place], arms[other]) < 8, f"matching arms differ: {told}"
        else:
            assert hue_gap(arms[place], arms[other]) > 25, f"different arms are alike: {told}"

    # The chart's arms take the animals' colors, and nothing but a twig is gold.
    for arm, halves in zip(ARMS, tab.colors([f".pair.arm-{arm} .limbs" for arm in ARMS])):
        told = f"arm {arm} is {arms[1, arm]}, and in the chart {halves}"
        assert len(halves) == 2 and all(hue_gap(half, arms[1, arm]) < 12 for half in halves), told
        assert not any(map(is_gold, [arms[1, arm], *halves])), told

    # The close look has the same colors.
    tab.click(".look", until=".bench")
    twigs = tab.colors([f"{side} .twig" for side in CLOSE.values()])
    assert all(len(found) == 1 and is_gold(found[0]) for found in twigs), f"the curled twigs are {twigs}"
    # A curled twig is most of a short arm's length, so it's taken away to read the arm's color.
    tab.call("() => document.querySelectorAll('.side .twig').forEach(twig => twig.remove())")
    for (side, arm), color in tab.arm_colors(CLOSE).items():
        assert hue_gap(color, arms[1, arm]) < 12, f"arm {arm} is {arms[1, arm]}, and on side {side} {color}"


SCREENS = [Screen(1366, 768, pixel_ratio=2, reduced_motion="no-preference"), Screen(360, 640, pixel_ratio=3)]
CHECKS = [check_lamp_and_eye, check_close_look, check_ending]

# going_back.py imports this file, for its tab and its check of an ending.
if __name__ == "__main__":
    run_checks([(check, screen) for screen in SCREENS for check in CHECKS], PaintedTab)
