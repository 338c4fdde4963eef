#!/usr/bin/env python3
"""Kills a real browser, and looks at what the next one opens."""
import tempfile
import time

from chromium import Browser, Tab, labeled, serve_site

SITE = serve_site()
SET_FLIGHTS = "#board .flight[data-slope]"


def win(tab):
    tab.click(labeled("Court 1, 1"))
    tab.click(".reckoning .primary")


def make_three_moves(tab):
    tab.click("#choose")
    tab.click(labeled("Cloister 1, new"))
    for column in (1, 2, 3):
        tab.click(labeled(f"Flight east from landing 1, {column}"))


def expect_the_win_and_the_moves(tab):
    tab.expect(labeled("Choose a puzzle, now Cloister 1"))
    for column in (1, 2, 3):
        tab.expect(labeled(f"Flight east from landing 1, {column}: climbs east"))
    tab.expect(SET_FLIGHTS, 3)
    tab.click("#choose")
    tab.expect(labeled("Lesson 1, solved"))


def play_outlasts_a_kill(profile):
    with Browser(profile) as browser:
        tab = Tab(browser, SITE)
        win(tab)

        # Chromium writes a first save to disk after five seconds, and the rest once a minute.
        time.sleep(7)
        make_three_moves(tab)
        time.sleep(10)
    with Browser(profile) as browser:
        expect_the_win_and_the_moves(Tab(browser, SITE))


for test in [play_outlasts_a_kill]:
    with tempfile.TemporaryDirectory(ignore_cleanup_errors=True) as folder:
        test(folder)
