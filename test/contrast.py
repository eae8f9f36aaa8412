#!/usr/bin/env python3
"""Checks the built page with forced colors, light and dark, from the pixels that Chromium paints.

Forced colors drop gradients, shadows and backgrounds, and put the drawings on the theme's ground.
"""
import signal

from chromium import Screen, Tab, open_page, serve_site

STYLE = "(selector, name, value) => document.querySelectorAll(selector).forEach(it => it.style[name] = value)"


def luminance(color):
    parts = [part / 255 for part in color]
    parts = [part / 12.92 if part <= 0.04045 else ((part + 0.055) / 1.055) ** 2.4 for part in parts]
    return 0.2126 * parts[0] + 0.7152 * parts[1] + 0.0722 * parts[2]


def contrast(one, other):
    darker, lighter = sorted([luminance(one), luminance(other)])
    return (lighter + 0.05) / (darker + 0.05)


def middle(box):
    return box["x"] + box["width"] / 2, box["y"] + box["height"] / 2


class ThemedTab(Tab):
    def contrasts(self, selector, lines):
        """For each point of each line, how it stands out from what's there without `selector`."""
        drawn = self.pixels(lines)
        self.call(STYLE, selector, "opacity", "0")
        ground = self.pixels(lines)
        self.call(STYLE, selector, "opacity", "")
        return [list(map(contrast, *pair)) for pair in zip(drawn, ground)]

    def pearls_seen(self, *selectors):
        """How many pearls are filled in, within each of these."""
        middles = [[middle(box) for box in self.boxes(f"{selector} .pearl")] for selector in selectors]
        return [sum(ratio >= 3 for ratio in ratios) for ratios in self.contrasts(".pearl", middles)]


def check_sign_and_close_look(tab):
    assert tab.pearls_seen("footer", "header") == [3, 1], tab.pearls_seen("footer", "header")
    tab.press("l")
    assert tab.pearls_seen("footer") == [2]
    tab.press("c")
    with_tank = tab.screenshot()
    tab.call(STYLE, ".school, header, footer, .scenery", "opacity", "0")
    assert tab.screenshot() == with_tank, "something shows through the close look"


def main():
    signal.signal(signal.SIGALRM, signal.default_int_handler)
    signal.alarm(480)

    address = serve_site()
    for theme in ["light", "dark"]:
        for check in [check_sign_and_close_look]:
            print(check.__name__, theme, flush=True)
            with open_page(f"{address}/?dive=42", Screen(1200, 700, forced_colors=theme), ThemedTab) as tab:
                check(tab)


main()
