#!/usr/bin/env python3
"""Checks what the built page says in a browser that won't let it copy.

A page test's browser always copies.
"""
import signal
import time

from chromium import Screen, open_page, serve_site


def check_refused_copy(address):
    with open_page(f"{address}/?dive=42", Screen(1366, 768)) as tab:
        tab.send("Browser.setPermission", permission={"name": "clipboard-write"}, setting="denied")
        tab.press(*"1n3n1n3n3n1n1n1n3n2n")
        tab.call("() => [...document.querySelectorAll('button')].find(it => it.textContent == 'Challenge a friend').click()")
        is_shown = "words => document.body.innerText.includes(words)"
        words = f"This browser wouldn't copy the link, which is {address}/?dive=42"
        tab.wait_for(is_shown, words)
        time.sleep(15)
        assert tab.call(is_shown, words), "the link went away before it could be copied by hand"


def main():
    signal.signal(signal.SIGALRM, signal.default_int_handler)
    signal.alarm(480)

    check_refused_copy(serve_site())


main()
