#!/usr/bin/env python3
"""Checks the built page with forced colors, light and dark, from the pixels that Chromium paints.

Forced colors drop gradients, shadows and backgrounds, and put the drawings on the theme's ground.
"""
import itertools

from helpers.chromium import CORNERS, POINTS_ALONG, Screen, middle
from helpers.game import STRANGERS_OF_DIVE_42, Game, run_checks

STYLE = "(selector, name, value) => document.querySelectorAll(selector).forEach(it => it.style[name] = value)"
SPANS = [("left", "right"), ("top", "bottom")]


def luminance(color):
    parts = [part / 255 for part in color]
    parts = [part / 12.92 if part <= 0.04045 else ((part + 0.055) / 1.055) ** 2.4 for part in parts]
    return 0.2126 * parts[0] + 0.7152 * parts[1] + 0.0722 * parts[2]


def contrast(one, other):
    darker, lighter = sorted([luminance(one), luminance(other)])
    return (lighter + 0.05) / (darker + 0.05)


class ThemedTab(Game):
    def contrasts(self, selector, lines):
        """For each point of each line, how it stands out from what's there without `selector`."""
        drawn = self.pixels(lines)
        self.call(STYLE, selector, "opacity", "0")
        ground = self.pixels(lines)
        self.call(STYLE, selector, "opacity", "")
        return [list(map(contrast, *pair)) for pair in zip(drawn, ground)]

    def check_stand_out(self, drawing, parts, points=CORNERS):
        """Each part has a contrast of 3 to 1 all along it. A line's edge is blurred, so this takes
        the best of the four pixels that are nearest to each point."""
        spots = [spot for line in self.call(points, f"{drawing} {parts}") for spot in line]
        around = [[(x + dx, y + dy) for dx in [-0.5, 0.5] for dy in [-0.5, 0.5]] for x, y in spots]
        weakest, spot = min(zip(map(max, self.contrasts(drawing, around)), spots))
        assert weakest >= 3, f"{drawing} {parts} has a contrast of {weakest:.2f} at {spot}"

    def check_icons(self, icons):
        every_pixel = [
            list(itertools.product(range(int(box["left"]), int(box["right"])), range(int(box["top"]), int(box["bottom"]))))
            for box in self.boxes(icons)
        ]
        weakest = min(map(max, self.contrasts(icons, every_pixel)))
        assert weakest >= 3, f"{icons} has a contrast of {weakest:.2f}"

    def check_opaque(self, cover):
        [box] = self.boxes(cover)
        grid = [list(itertools.product(*(range(int(box[start]) + 20, int(box[end]) - 20, 9) for start, end in SPANS)))]
        assert max(self.contrasts(".school, header, footer, .scenery", grid)[0]) == 1, f"{cover} is see-through"

    def pearls_seen(self, *selectors):
        """How many pearls are filled in, within each of these."""
        middles = [[middle(box) for box in self.boxes(f"{selector} .pearl")] for selector in selectors]
        return [sum(ratio >= 3 for ratio in ratios) for ratios in self.contrasts(".pearl", middles)]


def check_sign_and_close_look(tab):
    assert tab.pearls_seen("footer", "header") == [3, 1], tab.pearls_seen("footer", "header")
    tab.press("l")
    assert tab.pearls_seen("footer") == [2]
    tab.press("c")
    with_tank = tab.screenshot()
    tab.call(STYLE, ".school, header, footer, .scenery", "opacity", "0")
    assert tab.screenshot() == with_tank, "something shows through the close look"


def check_limbs_differ(tab):
    """Arms 0 and 1 are lit in this round, and one lit arm and one shaded arm are ticked."""
    tab.press("l", "c")
    for arm in [0, 2]:
        tab.tick_arm(".first", arm)
    colors = [color for [color] in tab.colors([f".first .arm-{arm} .spine" for arm in [0, 1, 2, 3]])]
    ticked, plain, both, shaded = colors
    for one, other in [(ticked, plain), (ticked, shaded), (plain, shaded), (both, plain), (both, shaded)]:
        assert contrast(one, other) >= 1.5, f"ticked, plain, both and shaded are {colors}"


def check_controls(tab):
    """The water starts still, so the pause button is pressed too."""
    tab.click(".animal:first-child .aside", until=".set-aside")
    tab.check_icons("button > svg:not(.star)")
    tab.press("?")
    tab.check_opaque(".panel")
    tab.check_stand_out(".examples svg", "path", POINTS_ALONG)
    tab.close_help()
    tab.open_list_of_tanks()
    tab.check_opaque(".panel")


def check_whole_dive(tab):
    tab.press("l")
    for number, stranger in enumerate(STRANGERS_OF_DIVE_42, 1):
        is_checked = number % 2 == 0
        if is_checked:
            tab.check_stand_out(".animal .star", ".spine")
            tab.press("c")
            tab.check_opaque(".close-look")
            tab.check_stand_out(".side .star", ".spine")
            tab.leave_close_look()
        tab.press(stranger)
        if is_checked:
            tab.check_stand_out(".animal .star", ":is(.spine, .twig)")
            tab.check_stand_out(".pair svg", ":is(.limbs, .twig)")
            tab.press("c")
            tab.check_stand_out(".side .star", ":is(.spine, .twig)")
            tab.leave_close_look()
            steps = tab.contrasts(".step", [[middle(box) for box in tab.boxes(".step")]])[0]
            assert sum(ratio >= 3 for ratio in steps) == number, f"the steps stand out by {steps}"
        tab.press("n")
    tab.check_stand_out(".trophy .star", ".spine")
    assert tab.texts(".summary h2") == ["29 of 30 pearls"]
    assert tab.pearls_seen(*[f".summary li:nth-child({row})" for row in range(1, 6)]) == [5, 6, 6, 6, 6]


SCREENS = [Screen(1200, 700, forced_colors=theme) for theme in ["light", "dark"]]
CHECKS = [check_sign_and_close_look, check_limbs_differ, check_controls, check_whole_dive]

run_checks([(check, screen) for screen in SCREENS for check in CHECKS], ThemedTab)
