#!/usr/bin/env python3
"""Checks that the built page fits a phone's width, with the browser's font at several sizes.

A page test can't set the font.
"""
import itertools
import signal

from chromium import Screen, open_page, serve_site

PHONES = [Screen(320, 568, is_touch=True)] + [
    Screen(*size, is_touch=True, font=font) for size in [(360, 640), (390, 844)] for font in [20, 24]
]


def overlap(one, other):
    return all(min(one[end], other[end]) - max(one[start], other[start]) > 0.1 for start, end in [("left", "right"), ("top", "bottom")])


def check_top_bar(tab, screen):
    parts = tab.boxes("header :is(h1, p, button)")
    told = f"{screen} at {tab.texts('.place')}"
    assert all(0 <= part["left"] and part["right"] <= screen.width for part in parts), f"the top bar is cut off: {told}"
    assert not any(itertools.starmap(overlap, itertools.combinations(parts, 2))), f"the top bar overlaps: {told}"


def check_dive(address):
    with open_page(f"{address}/?dive=42", PHONES[0]) as tab:
        for key in [key for stranger in "1313311132" for key in [stranger, "n"]] + ["s"]:
            for screen in PHONES:
                tab.emulate(screen)
                check_top_bar(tab, screen)
            tab.press(key)
        assert tab.texts(".summary h2") == ["30 of 30 pearls"]


def main():
    signal.signal(signal.SIGALRM, signal.default_int_handler)
    signal.alarm(480)

    address = serve_site()
    for check in [check_dive]:
        print(check.__name__, flush=True)
        check(address)


main()
