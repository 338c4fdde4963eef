import test_tabs { css }
import ./helpers {
  choose, court, drag_through, east_from, flights_set, landing, middle_flight, middle_of,
  open_lesson_4_with_pencil, open_marks_lesson, state,
}

with test_tabs

const advice = ".advice p"

test "hints go through the marks, and then throw a lasso, but set nothing by themselves" {
  tab = open_marks_lesson()
  tab.click("Hint")
  expect tab.texts(css(advice))
    == ["The ringed landing is a peak, so every flight descends from it."]
  expect tab.bounding_box(css(".glow")).overlaps(tab.bounding_box(landing(2, 1)))
  tab.click("Hint")
  expect flights_set(tab) == 0
  tab.click("Set its flights")
  expect state(tab, landing(2, 1)) == "peak, met" and tab.count(css(advice)) == 0
  tab.press("h")
  expect tab.texts(css(advice))
    == ["The ringed landing is a pit, so every flight climbs out of it."]
  tab.click("Set its flights")
  tab.click(court(2, 1))
  tab.click(court(2, 2))
  tab.click("Hint")
  expect tab.is_visible("Lasso round 1 court")
    and tab.attribute(court(1, 2), "aria-pressed") == "true"
  expect tab.has_text(css(advice), "No smaller lasso") and tab.is_visible("Set those 2 flights")

  // The hint spoke of that lasso, and not of this one.
  tab.click(court(1, 1))
  expect tab.count(css(advice)) == 0
}

test "Undo brings back the hint that a move took away, but a change of level forgets it" {
  tab = open_marks_lesson()
  tab.click("Hint")
  hint = tab.texts(css(advice))
  expect tab.has_text(css(advice), "is a peak")
  tab.click(east_from(3, 1))
  expect tab.count(css(advice)) == 0
  tab.click("Undo")
  expect tab.texts(css(advice)) == hint
  for label in ["Lesson 2, new", "Lesson 3, new"] { choose(tab, label) }
  expect tab.count(css(advice)) == 0
}

test "a hint rings a wrong flight, and offers to clear it" {
  tab = open_marks_lesson()
  tab.click(landing(1, 2))
  tab.click(east_from(3, 2))
  tab.click("Hint")
  expect tab.bounding_box(css(".glow.mistake")).overlaps(tab.bounding_box(east_from(3, 2)))
  tab.click("Clear that flight")
  expect state(tab, east_from(3, 2)) == "open" and flights_set(tab) == 3
  expect tab.count(css(".glow")) == 0
}

test "a wrong flight comes before a wrong jotting, and a lasso's hint leaves right ones aside" {
  tab = open_lesson_4_with_pencil()
  tab.right_click(middle_flight())
  tab.click("Pencil")
  tab.double_click(east_from(1, 1))
  expect state(tab, east_from(1, 1)) == "climbs west"
  for (flight, button) in [
    (east_from(1, 1), "Clear that flight"),
    (middle_flight(), "Rub out that jotting"),
  ] {
    tab.click("Hint")
    gap = middle_of(tab, css(".glow.mistake")) - middle_of(tab, flight)
    expect gap.x.abs() < 2.0 and gap.y.abs() < 2.0
    tab.click(button)
    expect state(tab, flight) == "open" and tab.count(css(".glow")) == 0
  }

  tab.click("Pencil")
  tab.double_click(middle_flight())
  expect state(tab, middle_flight()) == "open, can’t climb north"
  tab.click("Hint")
  expect tab.texts(css(advice))
    == ["All is right so far. With jottings left aside, this is the smallest lasso that works."]
  expect tab.is_visible("Lasso round 2 courts") and tab.is_visible("Set those 6 flights")

  // The next jotting is wrong, so the hint mustn't go on saying that all is right.
  tab.click(middle_flight())
  expect tab.count(css(advice)) == 0 and tab.is_visible("Lasso round 2 courts")
}

test "a jotting counts for nothing while its flight is set, and is back when that's open" {
  tab = open_lesson_4_with_pencil()
  tab.right_click(middle_flight())
  tab.click("Pencil")
  for _ in 0..3 { tab.click(middle_flight()) }
  expect state(tab, middle_flight()) == "level" and tab.count(css("#board .jotting")) == 0
  tab.click("Hint")
  expect tab.is_visible("Lasso round 1 court")
  expect tab.texts(css(advice))
    == ["All is right so far. No smaller lasso than this one forces a flight."]

  // The hint's lasso is still out, so the jotting settles that flight as soon as it's back.
  for expected in ["level", "open, can’t be level, offered: climbs south"] {
    tab.click("Pencil")
    tab.click(middle_flight())
    expect state(tab, middle_flight()) == expected
  }

  expect tab.count(css("#board .jotting")) == 1
  tab.right_click(middle_flight())
  drag_through(tab, [(1, 1), (1, 3), (2, 3), (2, 1), (1, 1)])
  expect tab.is_visible("On to Lesson 5") and tab.count(css("#board .jotting")) == 0
}
