#!/usr/bin/env python3
"""Checks what only a real browser's styles and line breaks show."""
import tempfile

from chromium import Browser, Tab, labeled, serve_site

SITE = serve_site()


def style(tab, selector, *names):
    computed = f"getComputedStyle(document.querySelector({selector!r}))"
    return [tab.evaluate(f"{computed}.getPropertyValue({name!r})") for name in names]


def a_broken_clue_is_not_struck_out(browser):
    tab = Tab(browser, f"{SITE}/?puzzle=cloister-1")
    tab.click(labeled("Flight east from landing 2, 1"))
    tab.click(labeled("Flight south from landing 2, 2"))
    tab.expect(labeled("Court 2, 1: clue −1, broken"))
    assert style(tab, ".clue.broken", "text-decoration-line") == ["none"]


TESTS = [
    a_broken_clue_is_not_struck_out,
]

for test in TESTS:
    with tempfile.TemporaryDirectory(ignore_cleanup_errors=True) as profile, Browser(profile) as chromium:
        test(chromium)
