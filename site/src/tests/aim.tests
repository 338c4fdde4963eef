// What answers a tap at each spot of the largest board, on a small phone.
import test_tabs { BrowserTab, css }
import ../drawing/point { point }
import ./helpers {
  court, east_from, flights_set, landing, middle, middle_of, open_on_a_phone, south_from, state,
  touch, visit_crooked_board,
}

with test_tabs

// Nothing on this page is animated, so one touch can come soon after another.
const pause = 50ms

fn open_labyrinth() -> BrowserTab {
  tab = open_on_a_phone("/?puzzle=labyrinth-1", 360, 740)
  tab.set_reduced_motion(true)
  tab
}

test "a tap 11 pixels from a flight turns it, and one on a clue lassos its court" {
  tab = open_labyrinth()
  for offset in [-11.0, 11.0] {
    touch(tab, [middle_of(tab, east_from(2, 1)) + point(0.0, offset)], pause: pause)
    expect state(tab, east_from(2, 1)) == "climbs east" and tab.count(css(".reckoning")) == 0
    tab.click("Undo")
  }

  touch(tab, [middle(tab.bounding_boxes(css(".clue", text: "−3"))[0])], pause: pause)
  expect tab.attribute(court(1, 1), "aria-pressed") == "true" and flights_set(tab) == 0
}

test "a flight in any row or column answers from 11 pixels to either side, even outside the walls" {
  set_time_limit(120s)
  tab = open_labyrinth()
  for line in 1..=7 {
    step = line % 6 + 1
    for (flight, aside) in [
      (east_from(line, step), point(0.0, 11.0)),
      (south_from(step, line), point(11.0, 0.0)),
    ] {
      for side in [-1.0, 1.0] {
        touch(tab, [middle_of(tab, flight) + aside * side], pause: pause)
        expect state(tab, flight).starts_with("climbs") and tab.count(css(".reckoning")) == 0
        tab.click("Undo")
      }
    }
  }
}

test "each corner of a clue lassos its court, even in the narrowest" {
  set_time_limit(120s)
  tab = open_labyrinth()
  visit_crooked_board(tab, each(0..2))
  clues = tab.bounding_boxes(css("#board .clue"))
  for line in 1..=6 {
    clue = clues[(line - 1) * 7]
    for taps, corner in [point(-1.0, -1.0), point(1.0, -1.0), point(1.0, 1.0), point(-1.0, 1.0)] {
      offset = point(corner.x * clue.width, corner.y * clue.height) * 0.45
      touch(tab, [middle(clue) + offset], pause: pause)
      expect tab.attribute(court(line, line), "aria-pressed") == "{taps % 2 == 0}"
      expect tab.is_disabled("Undo")
    }
  }
}

test "a tap anywhere on a mark sets its flights" {
  tab = open_labyrinth()
  mark = middle_of(tab, landing(3, 3))
  for offset in [point(-7.0, 0.0), point(7.0, 0.0), point(0.0, -7.0), point(0.0, 7.0)] {
    touch(tab, [mark + offset], pause: pause)
    expect state(tab, landing(3, 3)) == "peak, met" and flights_set(tab) == 4
    tab.click("Undo")
  }
}

test "a drag from a court's floor is a lasso, even from where a tap would turn a flight" {
  tab = open_labyrinth()
  (below, courts, flights) = each((11.0, 3, 0), (5.0, 0, 3))
  start = middle_of(tab, east_from(2, 1)) + point(0.0, below)
  touch(tab, [start, start + point(110.0, 0.0)], pause: pause)
  expect tab.count(css("#board [aria-pressed=true]")) == courts and flights_set(tab) == flights
}
