#!/usr/bin/env python3
"""Checks what only a real browser's styles, shapes and line breaks show."""
import random

from chromium import Tab, labeled, run_in_fresh_browsers, serve_site
from page import CURRENT_LEVEL, open_the_book, saving

SITE = serve_site()


def style(tab, selector, *names):
    tab.evaluate("document.getAnimations().forEach(change => change.cancel())")
    computed = f"getComputedStyle(document.querySelector({selector!r}))"
    return [tab.evaluate(f"{computed}.getPropertyValue({name!r})") for name in names]


def a_broken_clue_is_not_struck_out(browser):
    tab = Tab(browser, f"{SITE}/?puzzle=cloister-1")
    tab.click(labeled("Flight east from landing 2, 1"))
    tab.click(labeled("Flight south from landing 2, 2"))
    tab.expect(labeled("Court 2, 1: clue −1, broken"))
    assert style(tab, ".clue.broken", "text-decoration-line") == ["none"]


# Lists each clue, flight and mark that has a point where something else would answer a tap.
MISSES = """(() => {
  const all = selector => [...document.querySelectorAll(`#board ${selector}`)]
  const answers = (drawn, [x, y]) => {
    const box = drawn.getBoundingClientRect()
    return document.elementFromPoint(box.x + x * box.width, box.y + y * box.height).closest('.target')
  }
  const middle = [0.5, 0.5], whole = [middle, [0, 0], [0, 1], [1, 0], [1, 1]]
  const clues = all('.clue')
  return [
    ...all('[aria-label^=Court]').filter((court, i) => whole.some(at => answers(clues[i], at) != court)),
    ...all('[aria-label^=Flight]').filter(flight => answers(flight, middle) != flight),
    ...all('.mark').filter(mark => whole.some(at => !/peak|pit/.test(answers(mark, at)?.ariaLabel))),
  ].map(missed => missed.outerHTML)
})()"""


def every_clue_flight_and_mark_answers_for_itself(browser):
    tab = Tab(browser, SITE)
    boards = {f"labyrinth-{n}": "".join(random.Random(n).choices("udl.", k=84)) for n in range(1, 21)}
    tab.evaluate(saving({"boards": boards}))
    tab.resize(1280, 800)
    for level, board in boards.items():
        tab.call("Page.navigate", url=f"{SITE}/?puzzle={level}")
        tab.expect("#board .flight[data-slope]", 84 - board.count("."))
        assert (misses := tab.evaluate(MISSES)) == [], (level, misses)


# The last character of each line of the notes, where the text goes on below.
LINE_ENDS = """[...document.querySelectorAll('aside :is(p, dt, li)')].flatMap(block => {
  const texts = document.createTreeWalker(block, NodeFilter.SHOW_TEXT), letters = [], range = new Range()
  while (texts.nextNode()) {
    for (const match of texts.currentNode.data.matchAll(/\\S/g)) {
      range.setStart(texts.currentNode, match.index)
      range.setEnd(texts.currentNode, match.index + 1)
      letters.push({text: match[0], box: range.getBoundingClientRect()})
    }
  }
  return letters.filter(({box}, i) => letters[i + 1]?.box.y > box.y + box.height / 2).map(({text}) => text)
})"""


def expect_no_line_to_end_in_a_sign(tab, width, height):
    tab.resize(width, height)
    ends = tab.evaluate(LINE_ENDS)
    assert ends and not {"+", "−"} & set(ends), (width, ends)
    assert tab.evaluate("[...document.querySelectorAll('html, aside')].every(e => e.scrollWidth <= e.clientWidth)")


def open_with_lasso(browser, level, side):
    tab = Tab(browser, f"{SITE}/?puzzle={level}")
    for row in range(1, side + 1):
        for column in range(1, side + 1):
            tab.click(labeled(f"Court {row}, {column}"))
    return tab


def a_long_sum_keeps_each_sign_with_its_digit(browser):
    tab = open_with_lasso(browser, "priory-2", 3)
    assert tab.evaluate("document.querySelector('.reckoning small').innerText") == "−2 − 3 − 1 + 3 + 0 + 3 − 2 + 3 − 3"
    assert tab.evaluate("document.querySelector('.reckoning dd').innerText") == "−2"
    expect_no_line_to_end_in_a_sign(tab, 1280, 800)
    expect_no_line_to_end_in_a_sign(open_with_lasso(browser, "labyrinth-1", 6), 360, 740)


def no_note_ends_a_line_in_a_sign_at_any_width(browser):
    for level, side in [(f"lesson-{n}", 1) for n in range(1, 6)] + [("labyrinth-2", 6)]:
        tab = open_with_lasso(browser, level, side)
        for width in range(320, 640, 8):
            expect_no_line_to_end_in_a_sign(tab, width, 740)


def a_scroll_bar_does_not_push_the_board_aside(browser):
    box = "document.querySelector('#board').getBoundingClientRect().toJSON()"
    tab = Tab(browser, f"{SITE}/?puzzle=lesson-4")
    tab.resize(800, 800)
    before = tab.evaluate(box)
    assert tab.evaluate("document.documentElement.scrollHeight == innerHeight")
    tab.click(labeled("Court 1, 1"))
    tab.expect(".reckoning")
    assert tab.evaluate("document.documentElement.scrollHeight > innerHeight")
    assert tab.evaluate(box) == before


FOCUS = ["outline", "outline-offset"]
STANDING = ["border", "box-shadow", "background-color"]


def the_current_level_shows_the_focus(browser):
    tab = Tab(browser, f"{SITE}/?puzzle=priory-2")
    open_the_book(tab)
    focused = style(tab, CURRENT_LEVEL, *FOCUS)
    tab.press("Tab")
    assert style(tab, CURRENT_LEVEL, *FOCUS) != focused


def the_focus_and_the_current_level_show_apart_however_far_it_has_got(browser):
    saved = {"boards": {"lesson-1": "u...", "lesson-2": "d......"}, "solved": ["abbey-1", "abbey-2"]}
    Tab(browser, SITE).evaluate(saving(saved))
    neighbor = f"{CURRENT_LEVEL} + button"
    for level, standing in [("priory-2", "new"), ("lesson-1", "begun"), ("abbey-1", "solved")]:
        tab = Tab(browser, f"{SITE}/?puzzle={level}")
        open_the_book(tab)
        tab.expect(f"{CURRENT_LEVEL}.{standing} + .{standing}")
        focused, unfocused = style(tab, CURRENT_LEVEL, *FOCUS), style(tab, neighbor, *FOCUS)
        current = style(tab, CURRENT_LEVEL, *STANDING)
        assert focused != unfocused and current != style(tab, neighbor, *STANDING), standing
        tab.press("Tab")
        assert (style(tab, neighbor, *FOCUS), style(tab, CURRENT_LEVEL, *FOCUS)) == (focused, unfocused), standing
        assert style(tab, CURRENT_LEVEL, *STANDING) == current, standing


run_in_fresh_browsers(
    a_broken_clue_is_not_struck_out,
    every_clue_flight_and_mark_answers_for_itself,
    a_long_sum_keeps_each_sign_with_its_digit,
    no_note_ends_a_line_in_a_sign_at_any_width,
    a_scroll_bar_does_not_push_the_board_aside,
    the_current_level_shows_the_focus,
    the_focus_and_the_current_level_show_apart_however_far_it_has_got,
)
