import test_tabs { css, open_tab, wait }
import ./helpers { court, east_from, flights_set, landing, open_marks_lesson, south_from, state }

with test_tabs

test "the arrows move over flights, landings and courts, and stop at the walls" {
  tab = open_marks_lesson()
  tab.focus(east_from(1, 1))
  for (key, place) in [
    ("up", east_from(1, 1)),
    ("down", court(1, 1)),
    ("right", south_from(1, 2)),
    ("down", landing(2, 2)),
    ("left", east_from(2, 1)),
  ] {
    tab.press(key)
    expect tab.is_focused(place)
  }

  expect tab.count(css(".target[tabindex='0']")) == 1
  expect tab.attribute(east_from(2, 1), "tabindex") == "0"
}

test "keys set a flight directly" {
  tab = open_marks_lesson()
  tab.focus(south_from(1, 3))
  for (key, expected) in [
    ("shift+up", "climbs north"),
    ("shift+left", "climbs north"),
    ("0", "level"),
    ("backspace", "open"),
    ("enter", "climbs south"),
    ("space", "climbs north"),
    ("ctrl+0", "climbs north"),
    ("ctrl+z", "climbs south"),
    ("ctrl+shift+z", "climbs north"),
  ] {
    tab.press(key)
    expect state(tab, south_from(1, 3)) == expected
  }
}

test "shift and an arrow climb from a landing, and spread a lasso from a court" {
  tab = open_marks_lesson()
  tab.focus(landing(2, 2))
  for key in ["right", "right", "down", "left", "up"] { tab.press("shift+{key}") }
  expect state(tab, court(2, 2)) == "clue +4, met" and tab.is_focused(landing(2, 2))
  tab.focus(court(1, 1))
  for key in ["up", "right", "down"] { tab.press("shift+{key}") }
  expect tab.is_visible("0 − 2 + 4") and flights_set(tab) == 4
  tab.press("escape")
  expect not tab.is_visible("0 − 2 + 4")
}

test "S sets what a taut lasso forces, and leaves a slack one alone" {
  tab = open_marks_lesson()
  tab.press_in(court(1, 2), "enter")
  tab.press("s")
  expect flights_set(tab) == 0 and tab.count(css(".rope.slack .strand")) == 4
  for key in ["enter", "down", "down", "enter", "s"] { tab.press(key) }
  expect state(tab, court(2, 2)) == "clue +4, met" and tab.is_focused(court(2, 2))
}

test "a win by keys leaves the focus on the building, and an undo gives the cursor back" {
  tab = open_tab("/")
  tab.set_frame_rate(10)
  tab.focus(landing(2, 2))
  for key in ["left", "up", "right", "down"] { tab.press("shift+{key}") }
  expect tab.is_visible("On to Lesson 2") and tab.is_focused(css("#board"))
  wait(2s)
  tab.press("ctrl+z")
  wait(1s)
  expect tab.is_focused(landing(1, 2))
}

test "after a hint's button, the arrows go on from where the cursor was" {
  tab = open_marks_lesson()
  tab.focus(court(2, 2))
  tab.press("h")
  tab.press_in("Set its flights", "enter")
  tab.press("left")
  expect tab.is_focused(south_from(2, 2))
}

test "an Enter that's held, or pressed once too often on Undo, doesn't turn a flight" {
  tab = open_marks_lesson()
  tab.press("h")
  tab.focus("Set its flights")
  tab.key_down("enter")
  tab.key_repeat("enter")
  tab.key_up("enter")
  expect state(tab, landing(2, 1)) == "peak, met" and flights_set(tab) == 3
  tab.focus("Undo")
  for _ in 0..2 { tab.press("enter") }
  expect flights_set(tab) == 0 and tab.is_enabled("Redo") and tab.is_focused("Undo")
}

test "a dimmed Start over does nothing, though it can have the focus" {
  tab = open_marks_lesson()
  tab.press_in(court(2, 2), "enter")
  for _ in 0..4 { tab.press("tab") }
  expect tab.is_focused("Start over") and tab.is_disabled("Start over")
  tab.press("enter")
  expect tab.is_visible("Lasso round 1 court")
}
