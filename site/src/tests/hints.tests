import test_tabs { css }
import ./helpers { court, east_from, flights_set, landing, open_marks_lesson, state }

with test_tabs

const advice = ".advice p"

test "hints go through the marks, and then throw a lasso, but set nothing by themselves" {
  tab = open_marks_lesson()
  tab.click("Hint")
  expect tab.texts(css(advice))
    == ["The ringed landing is a peak, so every flight descends from it."]
  expect tab.bounding_box(css(".glow")).overlaps(tab.bounding_box(landing(2, 1)))
  tab.click("Hint")
  expect flights_set(tab) == 0
  tab.click("Set its flights")
  expect state(tab, landing(2, 1)) == "peak, met" and tab.count(css(advice)) == 0
  tab.press("h")
  expect tab.texts(css(advice))
    == ["The ringed landing is a pit, so every flight climbs out of it."]
  tab.click("Set its flights")
  tab.click(court(2, 1))
  tab.click(court(2, 2))
  tab.click("Hint")
  expect tab.is_visible("Lasso round 1 court")
    and tab.attribute(court(1, 2), "aria-pressed") == "true"
  expect tab.has_text(css(advice), "No smaller lasso") and tab.is_visible("Set those 2 flights")

  // The hint spoke of that lasso, and not of this one.
  tab.click(court(1, 1))
  expect tab.count(css(advice)) == 0
}

test "a hint rings a wrong flight, and offers to clear it" {
  tab = open_marks_lesson()
  tab.click(landing(1, 2))
  tab.click(east_from(3, 2))
  tab.click("Hint")
  expect tab.bounding_box(css(".glow.mistake")).overlaps(tab.bounding_box(east_from(3, 2)))
  tab.click("Clear that flight")
  expect state(tab, east_from(3, 2)) == "open" and flights_set(tab) == 3
  expect tab.count(css(".glow")) == 0
}
