#!/usr/bin/env python3
"""Checks what the built page says in a browser that won't let it copy.

A page test's browser always copies.
"""
import time

from helpers.chromium import Screen
from helpers.game import STRANGERS_OF_DIVE_42, run_checks


def check_refused_copy(tab):
    tab.send("Browser.setPermission", permission={"name": "clipboard-write"}, setting="denied")
    tab.win_rounds(STRANGERS_OF_DIVE_42)
    tab.click_button("Challenge a friend")
    is_shown = "words => document.body.innerText.includes(words)"
    words = f"This browser wouldn't copy the link, which is {tab.address}/?dive=42"
    tab.wait_for(is_shown, words)
    time.sleep(15)
    assert tab.call(is_shown, words), "the link went away before it could be copied by hand"


run_checks([(check_refused_copy, Screen(1366, 768))])
