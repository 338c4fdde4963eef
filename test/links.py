#!/usr/bin/env python3
"""Copies links with a real browser's clipboard, and with that refused or missing."""
from chromium import Tab, labeled, run_in_fresh_browsers, serve_site
from page import tool

SITE = serve_site()
BUTTON = labeled("Copy a link to this board")
LINK = f"{SITE}/?puzzle=lesson-4&b=4baamaaa"
SELECTED = "(({value, selectionStart, selectionEnd}) => value.slice(selectionStart, selectionEnd))(document.activeElement)"

# A page that isn't on https has only the older way to copy, and this refuses that too.
NO_CLIPBOARD = "delete Navigator.prototype.clipboard; document.execCommand = () => false"


def permit(browser, name, setting):
    browser.call("Browser.setPermission", permission={"name": name}, setting=setting, origin=SITE)


def play_lesson_4(browser, first_script=""):
    tab = Tab(browser, f"{SITE}/?puzzle=lesson-4", first_script)
    tab.call("Emulation.setFocusEmulationEnabled", enabled=True)
    tab.click(labeled("Flight east from landing 1, 1"))
    tab.click(tool(tab, "Pencil"))
    for _ in range(3):
        tab.click(labeled("Flight south from landing 1, 2"))
    tab.click(labeled("Court 1, 2"))
    return tab


def press_the_button_by_keys(tab):
    tab.press("Tab")
    tab.press("Tab")
    tab.expect(f"{BUTTON}:focus")
    tab.press("Enter")


def the_link_reaches_the_clipboard_and_a_move_takes_it_out_of_the_address(browser):
    permit(browser, "clipboard-read", "granted")
    tab = play_lesson_4(browser)
    press_the_button_by_keys(tab)
    tab.expect(".toast")
    assert tab.evaluate("navigator.clipboard.readText()") == LINK
    tab.expect("dialog", 0)

    opened = Tab(browser, LINK)
    opened.expect(".link-note")
    opened.click(labeled("Flight east from landing 1, 2"))
    opened.expect("#board .flight[data-slope]", 2)
    assert opened.evaluate("location.href") == f"{SITE}/?puzzle=lesson-4"


def expect_the_link_to_be_shown(tab, width, height):
    tab.resize(width, height)
    press_the_button_by_keys(tab)
    for _ in range(2):
        tab.expect("dialog textarea:focus")
        assert tab.evaluate(SELECTED) == LINK
        assert "copied" not in tab.evaluate("document.body.innerText")
        assert tab.evaluate("[...document.querySelectorAll('html, dialog, textarea')].every(e => e.scrollWidth <= e.clientWidth)")
        box = tab.evaluate("document.querySelector('dialog').getBoundingClientRect().toJSON()")
        assert 0 <= box["left"] and box["right"] <= width and 0 <= box["top"] and box["bottom"] <= height, box

        # Escape closes the dialog and leaves the lasso, and the button works again.
        tab.press("Escape")
        tab.expect("dialog", 0)
        tab.expect(".reckoning")
        tab.expect(f"{BUTTON}:focus")
        tab.press("Enter")


def a_refused_link_is_shown_selected(browser):
    permit(browser, "clipboard-write", "denied")
    expect_the_link_to_be_shown(play_lesson_4(browser), 360, 740)


def a_link_is_shown_selected_where_there_is_no_clipboard(browser):
    expect_the_link_to_be_shown(play_lesson_4(browser, NO_CLIPBOARD), 800, 360)


def each_dialog_has_its_title_and_closing_it_gives_the_focus_back(browser):
    """This is here because the last of the three opens only when the clipboard is refused."""
    permit(browser, "clipboard-write", "denied")
    tab = Tab(browser, f"{SITE}/?puzzle=cloister-2")
    tab.call("Emulation.setFocusEmulationEnabled", enabled=True)
    tab.click(labeled("Court 1, 1"))
    for opener, title in [("#choose", "Puzzles"), (labeled("How to play"), "How to play"), (BUTTON, "Copy this link")]:
        tab.press_in(f"button{opener}", "Enter")
        tab.expect(f'dialog[aria-label="{title}"]')
        assert tab.evaluate("document.querySelector('dialog h2').innerText") == title
        tab.press_in(f"dialog {labeled('Close')}", "Enter")
        tab.expect("dialog", 0)
        tab.expect(f"button{opener}:focus")
        tab.expect(labeled("Court 1, 1") + "[aria-pressed=true]")


run_in_fresh_browsers(
    the_link_reaches_the_clipboard_and_a_move_takes_it_out_of_the_address,
    a_refused_link_is_shown_selected,
    a_link_is_shown_selected_where_there_is_no_clipboard,
    each_dialog_has_its_title_and_closing_it_gives_the_focus_back,
)
