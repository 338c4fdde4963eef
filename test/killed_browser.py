#!/usr/bin/env python3
"""Kills a real browser, and looks at what the next one opens."""
import time

from chromium import Browser, Tab, clicking, labeled, run_in_fresh_profiles, serve_site
from page import saving, tool

SITE = serve_site()
SET_FLIGHTS = "#board .flight[data-slope]"


def win(tab):
    tab.click(labeled("Court 1, 1"))
    tab.click(".reckoning .primary")


def make_three_moves(tab):
    tab.click("#choose")
    tab.click(labeled("Cloister 1, new"))
    for column in (1, 2, 3):
        tab.click(labeled(f"Flight east from landing 1, {column}"))


def expect_the_win_and_the_moves(tab):
    tab.expect(labeled("Choose a puzzle, now Cloister 1"))
    for column in (1, 2, 3):
        tab.expect(labeled(f"Flight east from landing 1, {column}: climbs east"))
    tab.expect(SET_FLIGHTS, 3)
    tab.click("#choose")
    tab.expect(labeled("Lesson 1, solved"))


def play_outlasts_a_kill(profile):
    with Browser(profile) as browser:
        tab = Tab(browser, SITE)
        win(tab)

        # Chromium writes a first save to disk after five seconds, and the rest once a minute.
        time.sleep(7)
        make_three_moves(tab)
        time.sleep(10)
    with Browser(profile) as browser:
        expect_the_win_and_the_moves(Tab(browser, SITE))


def a_move_before_the_recovery_stands(profile):
    with Browser(profile) as browser:
        tab = Tab(browser, SITE)
        win(tab)
        make_three_moves(tab)
        time.sleep(3)
    move = clicking(labeled("Flight east from landing 1, 1"))
    at_once = f"""new MutationObserver((_, watcher) => {move} && watcher.disconnect())
        .observe(document, {{childList: true, subtree: true}})"""
    with Browser(profile) as browser:
        Tab(browser, f"{SITE}/?puzzle=lesson-2", first_script=at_once)
        time.sleep(3)
    with Browser(profile) as browser:
        tab = Tab(browser, SITE)
        tab.expect(labeled("Choose a puzzle, now Lesson 2"))
        tab.expect(SET_FLIGHTS, 1)
        expect_the_win_and_the_moves(Tab(browser, f"{SITE}/?puzzle=cloister-1"))


def an_untimed_save_does_not_come_back(profile):
    saved = {"boards": {"lesson-1": "u...", "lesson-2": "d......"}, "last_level": "lesson-2"}
    with Browser(profile) as browser:
        Tab(browser, SITE).evaluate(saving(saved))
        browser.quit()
    with Browser(profile) as browser:
        tab = Tab(browser, SITE)
        tab.expect(labeled("Flight east from landing 1, 1: climbs west"))
        tab.click(tool(tab, "Start over"))
        time.sleep(3)
    with Browser(profile) as browser:
        for _ in range(2):
            tab = Tab(browser, SITE)
            tab.expect(SET_FLIGHTS, 0)
            tab.click("#choose")
            tab.expect(labeled("Lesson 1, begun"))
            tab.expect(labeled("Lesson 2, new"))


def jottings_outlast_a_kill(profile):
    with Browser(profile) as browser:
        tab = Tab(browser, f"{SITE}/?puzzle=priory-1")
        tab.click(tool(tab, "Pencil"))
        for column in (1, 2):
            tab.click(labeled(f"Flight east from landing 1, {column}"))
        time.sleep(3)
    with Browser(profile) as browser:
        tab = Tab(browser, SITE)
        tab.expect(labeled("Choose a puzzle, now Priory 1"))
        tab.expect("#board .jotting", 2)
        tab.expect(".tools [aria-pressed=false]")
        tab.click("#choose")
        tab.expect(labeled("Priory 1, begun"))


run_in_fresh_profiles(
    play_outlasts_a_kill,
    a_move_before_the_recovery_stands,
    an_untimed_save_does_not_come_back,
    jottings_outlast_a_kill,
)
