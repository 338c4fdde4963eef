// Making jottings, by pointer and by keys.
import test_tabs { css, open_tab }
import ./helpers {
  choose, court, drag_through, east_from, flights_set, is_pencil_on, jottings, landing,
  middle_flight, open_lesson_4_with_pencil, open_marks_lesson, sides_of, south_from, state,
}

with test_tabs

test "a tap turns an open flight's jotting, and a right click turns it back" {
  tab = open_lesson_4_with_pencil()
  for jotting in [", can’t climb south", ", can’t climb north", ", can’t be level", ""] {
    tab.click(middle_flight())
    expect state(tab, middle_flight()) == "open{jotting}" and flights_set(tab) == 0
  }

  tab.right_click(middle_flight())
  expect state(tab, middle_flight()) == "open, can’t be level"
}

test "a drag rules out descending, skips flights that have a jotting, and is undone in one step" {
  tab = open_lesson_4_with_pencil()
  drag_through(tab, [(1, 1), (1, 2), (2, 2), (2, 1), (1, 1)])
  jotted = ["west", "north", "east", "south"].map(way => "open, can’t climb {way}")
  expect sides_of(tab, 1, 1) == jotted
  drag_through(tab, [(1, 1), (2, 1), (2, 2), (1, 2), (1, 1)])
  expect sides_of(tab, 1, 1) == jotted and jottings(tab) == 4 and flights_set(tab) == 0
  tab.click("Undo")
  expect jottings(tab) == 0 and tab.is_disabled("Undo")
  tab.click("Redo")
  expect sides_of(tab, 1, 1) == jotted
}

test "the keys follow the pencil" {
  tab = open_lesson_4_with_pencil()
  tab.focus(middle_flight())
  for (key, jotting) in [
    ("shift+left", ""),
    ("shift+up", ", can’t climb south"),
    ("shift+down", ", can’t climb south"),
    ("0", ", can’t be level"),
    ("backspace", ""),
    ("enter", ", can’t climb south"),
    ("space", ", can’t climb north"),
    ("=", ", can’t be level"),
    ("delete", ""),
    ("ctrl+z", ", can’t be level"),
  ] {
    tab.press(key)
    expect state(tab, middle_flight()) == "open{jotting}"
  }

  tab.press_in(landing(1, 1), "shift+right")
  expect state(tab, east_from(1, 1)) == "open, can’t climb west" and tab.is_focused(landing(1, 2))
}

test "the pencil changes neither a set flight nor the jotting that it hides" {
  tab = open_lesson_4_with_pencil()
  tab.right_click(east_from(1, 1))
  tab.press("p")
  drag_through(tab, [(1, 1), (1, 3)])
  tab.press("p")
  for flight in [east_from(1, 1), east_from(1, 2)] {
    tab.click(flight)
    tab.right_click(flight)
    for key in ["enter", "0", "shift+left", "backspace"] { tab.press_in(flight, key) }
  }

  drag_through(tab, [(1, 3), (1, 1)])
  expect [1, 2].all(column => state(tab, east_from(1, column)) == "climbs east")
  tab.click("Undo")
  expect flights_set(tab) == 0 and jottings(tab) == 1
  expect state(tab, east_from(1, 1)) == "open, can’t be level"
}

test "courts, marks and buttons take no notice of the pencil" {
  tab = open_marks_lesson()
  tab.click(east_from(3, 2))
  tab.click("Pencil")
  tab.click("Hint")
  tab.click("Clear that flight")
  expect flights_set(tab) == 0
  tab.click(landing(1, 2))
  tab.drag(court(2, 1), court(2, 2))
  tab.click(court(2, 1))
  tab.click("Set those 4 flights")
  expect state(tab, landing(1, 2)) == "pit, met" and state(tab, court(2, 2)) == "clue +4, met"
  expect jottings(tab) == 0 and is_pencil_on(tab)
}

test "P is the pencil's key, and it's off after a reload or a change of level" {
  tab = open_marks_lesson()
  expect not is_pencil_on(tab)
  tab.key_down("p")
  tab.key_repeat("p")
  tab.key_up("p")
  expect is_pencil_on(tab)
  choose(tab, "Lesson 3, new")
  expect is_pencil_on(tab)
  if each(true, false) { tab.reload() } else { choose(tab, "Lesson 4, new") }
  tab.press_in(south_from(1, 1), "enter")
  expect not is_pencil_on(tab) and flights_set(tab) == 1
}

test "the legend and How to play explain the pencil by a +3 court" {
  tab = open_tab("/?puzzle=cloister-1")
  expect tab.has_text(css("aside .legend li:has(.jotting)"), "No flight descends round a +3 court")
  tab.click("How to play")
  for words in ["drag clockwise round a +3 court", "0 rules out level", "Pencil on or off"] {
    expect tab.has_text(css(".help"), words)
  }
}
