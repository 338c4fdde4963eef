import test_tabs { css }
import ./helpers { court, east_from, flights_set, landing, open_marks_lesson, south_from, state }

with test_tabs

test "the clues are drawn in reading order, and the marks are named" {
  tab = open_marks_lesson()
  expect tab.texts(css(".board .clue")) == ["0", "−2", "−1", "+4"]
  expect state(tab, landing(1, 2)) == "pit" and state(tab, landing(2, 1)) == "peak"
  expect flights_set(tab) == 0
}

test "a click turns a flight through its slopes, and a right click turns it back" {
  tab = open_marks_lesson()
  for expected in ["climbs east", "climbs west", "level", "open"] {
    tab.click(east_from(3, 1))
    expect state(tab, east_from(3, 1)) == expected
  }

  for expected in ["level", "climbs north", "climbs south", "open"] {
    tab.right_click(south_from(1, 3))
    expect state(tab, south_from(1, 3)) == expected
  }
}

test "a flight's arrow points uphill, and its treads get lighter that way" {
  tab = open_marks_lesson()
  sign = css(".board .sign")
  first_tread = css(".board .risers + .tread")
  for (flight, turns, degrees, shade) in [
    (east_from(3, 1), 1, "0", "height-0"),
    (east_from(3, 1), 2, "180", "height-4"),
    (south_from(1, 3), 1, "90", "height-0"),
    (south_from(1, 3), 2, "-90", "height-4"),
  ] {
    for _ in 0..turns { tab.click(flight) }
    expect (tab.attribute(sign, "transform") else "").replace("-180", "180")
      .ends_with("rotate({degrees})")
    expect (tab.attribute(first_tread, "class") else "").contains(shade)
    tab.click("Start over")
  }
}

test "clicking a mark sets its flights, and mends one that broke it" {
  tab = open_marks_lesson()
  tab.click(east_from(1, 1))
  expect state(tab, landing(1, 2)) == "pit, broken" and tab.count(css(".mark.broken")) == 1
  tab.click(landing(1, 2))
  expect state(tab, landing(1, 2)) == "pit, met"
  expect state(tab, east_from(1, 1)) == "climbs west"
  expect state(tab, east_from(1, 2)) == "climbs east"
  expect state(tab, south_from(1, 2)) == "climbs south"
  tab.click(landing(3, 3))
  expect flights_set(tab) == 3
}

test "a court shows when its clue is met, and when it can't be" {
  tab = open_marks_lesson()
  tab.click(landing(1, 2))
  tab.click(landing(2, 1))
  expect state(tab, court(1, 1)) == "clue 0, met"
  tab.click(east_from(3, 2))
  expect state(tab, court(2, 2)) == "clue +4, broken"
  expect tab.texts(css(".board .clue.met")) == ["0"]
  expect tab.texts(css(".board .clue.broken")) == ["+4"]
  expect tab.count(css(".board .floor.met")) == 1 and tab.count(css(".board .floor.broken")) == 1
}

test "undo takes back one change at a time, even a start over" {
  tab = open_marks_lesson()
  expect tab.is_disabled("Undo") and tab.is_disabled("Start over")
  tab.click(east_from(3, 1))
  tab.double_click(landing(1, 2))
  tab.click(court(1, 1))
  tab.click("Start over")
  expect tab.attribute(court(1, 1), "aria-pressed") == "false"
  for expected in [4, 1, 0] {
    tab.click("Undo")
    expect flights_set(tab) == expected
  }

  tab.click("Redo")
  expect state(tab, east_from(3, 1)) == "climbs east"
  tab.click(east_from(3, 2))
  expect tab.is_disabled("Redo")
}
