#!/usr/bin/env python3
"""Checks a round that the browser's Back returns to, after its dive has been begun again.

Chromium brings back the very page that was left, and only its pixels show whether the old ending's
colors are gone.
"""
from colors import CLOSE, TANK, PaintedTab, check_ending, hue_gap
from helpers.chromium import Screen
from helpers.game import run_checks


def check_unpaired(tab, drawings=TANK):
    arms = tab.arm_colors(drawings)
    assert all(hue_gap(color, arms[number, 0]) < 20 for (number, _), color in arms.items()), f"the arms are {arms}"


def check_going_back(tab):
    """Back restores the very page that won the round, though the save has begun it again."""
    straight = "numbers => [...document.querySelectorAll('.animal')].map(it => +!!it.querySelector('.ring')).join('') == numbers"
    tab.press("1")
    tab.wait_for(straight, "111")
    first_page = tab.call("() => performance.timeOrigin")
    tab.follow_to_question("/?dive=7")
    tab.click_button("Start it")
    tab.wait_for("() => !location.search")
    tab.follow("/?dive=42")
    for _ in range(2):
        tab.go_back()
    assert tab.call("() => performance.timeOrigin") == first_page, "the page was loaded again"
    tab.wait_for("() => document.querySelector('footer .pearls')?.ariaLabel == '3 pearls'")
    assert tab.call(straight, "000"), "the fresh round's animals are straight"
    fades = tab.call("() => document.getAnimations().map(it => it.transitionProperty)")
    assert "stop-color" not in fades, "the arms' colors are still fading"

    tab.press("s")
    check_unpaired(tab)
    tab.press("c")
    check_unpaired(tab, CLOSE)
    tab.leave_close_look()
    tab.press("2")
    tab.wait_for(straight, "010")
    check_unpaired(tab)
    check_ending(tab)


run_checks([(check_going_back, Screen(1366, 768, reduced_motion="no-preference"))], PaintedTab)
