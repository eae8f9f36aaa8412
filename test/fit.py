#!/usr/bin/env python3
"""Checks that the built page fits a phone's width, with the browser's font at several sizes.

A page test can't set the font.
"""
import itertools

from helpers.chromium import Screen
from helpers.game import STRANGERS_OF_DIVE_42, run_checks

PHONES = [Screen(320, 568, is_touch=True)] + [
    Screen(*size, is_touch=True, font=font) for size in [(360, 640), (390, 844)] for font in [20, 24]
]

# These are on each side of where the layout changes for some font.
WINDOWS = [
    Screen(*size, is_touch=True, font=font)
    for size in [(360, 640), (412, 915), (400, 360), (640, 360), (720, 400), (844, 390), (768, 1024), (1024, 768), (1366, 768)]
    for font in [20, 24]
] + [Screen(320, 568, is_touch=True), Screen(360, 640, font=24), Screen(360, 640, is_touch=True, font=24, forced_colors="dark")]

# The words, controls and pictures that run past the window's sides, or out of their own panel.
SPILLS = """width => {
  const top = [...document.querySelectorAll(":modal")].pop() ?? document.querySelector(".aquarium")
  const parts = [...top.querySelectorAll("button, .pearl, .step, .star, .tag, figure")].map(it => [it, it])
  const words = document.createTreeWalker(top, NodeFilter.SHOW_TEXT)
  while (words.nextNode()) {
    const range = new Range()
    range.selectNode(words.currentNode)
    parts.push([range, words.currentNode])
  }
  return parts.filter(([part, node]) => {
    const box = part.getBoundingClientRect()
    const panel = node.parentElement.closest("button:not(.pick), .comparison, .summary section, footer, dialog, html").getBoundingClientRect()
    return box.width > 0 && (box.left < Math.max(panel.left, 0) - 1 || box.right > Math.min(panel.right, width) + 1)
  }).map(([_, node]) => node.textContent || node.getAttribute("class"))
}"""

# The buttons whose middle is under something else, wherever the page is scrolled to.
OUT_OF_REACH = """() => {
  const top = [...document.querySelectorAll(":modal")].pop() ?? document.querySelector(".aquarium")
  return [...top.querySelectorAll("button")].filter(button => !["start", "center", "end"].some(block => {
    button.scrollIntoView({block, behavior: "instant"})
    const {x, y, width, height} = button.getBoundingClientRect()
    return button.contains(document.elementFromPoint(x + width / 2, y + height / 2))
  })).map(button => button.ariaLabel ?? button.textContent)
}"""


def overlap(one, other):
    return all(min(one[end], other[end]) - max(one[start], other[start]) > 0.1 for start, end in [("left", "right"), ("top", "bottom")])


def check_top_bar(tab, screen):
    parts = tab.boxes("header :is(h1, p, button)")
    told = f"{screen} at {tab.texts('.place')}"
    assert all(0 <= part["left"] and part["right"] <= screen.width for part in parts), f"the top bar is cut off: {told}"
    assert not any(itertools.starmap(overlap, itertools.combinations(parts, 2))), f"the top bar overlaps: {told}"


def check_dive(tab):
    for key in [key for stranger in STRANGERS_OF_DIVE_42 for key in [stranger, "n"]] + ["s"]:
        for screen in PHONES:
            tab.emulate(screen)
            check_top_bar(tab, screen)
        tab.press(key)
    assert tab.texts(".summary h2") == ["30 of 30 pearls"]


def check_windows(tab, name):
    for screen in WINDOWS:
        tab.emulate(screen)
        check_top_bar(tab, screen)
        faults = {"cut off": tab.call(SPILLS, screen.width), "out of reach": tab.call(OUT_OF_REACH)}
        assert not any(faults.values()), f"{name} has {faults}: {screen}"


def check_round(tab, miss, stranger):
    for name, key in [("the start", "s"), ("a miss", miss), ("the ending", stranger)]:
        tab.press(key)
        check_windows(tab, name)
        tab.press("c")
        check_windows(tab, f"the close look at {name}")
        tab.leave_close_look()
    tab.press("n")


def check_every_screen(tab):
    check_round(tab, miss="2", stranger="1")
    tab.follow_to_question("/?dive=7")
    check_windows(tab, "a link's question")
    tab.follow("/")
    tab.win_rounds(STRANGERS_OF_DIVE_42[1:8])
    check_round(tab, miss="1", stranger="3")
    tab.win_rounds(STRANGERS_OF_DIVE_42[9:])
    check_windows(tab, "the summary")
    tab.press("?")
    check_windows(tab, "the help")
    tab.close_help()
    tab.open_list_of_tanks()
    check_windows(tab, "the list of tanks")
    tab.click(".tanks .in-midnight_slope", until=".school")
    check_windows(tab, "practice")


run_checks([(check_dive, PHONES[0]), (check_every_screen, WINDOWS[0])])
