// What a rope says of the jottings on it.
import test_tabs { BrowserTab, css, open_tab }
import ./helpers {
  court, drag_through, east_from, figures, flights_set, is_on, jottings, lasso_the_whole_labyrinth,
  middle_flight, open_lesson_4_with_pencil, open_on_a_phone, sides_of, south_from, state, verdict,
}

with test_tabs

const no_way = "There’s no way to add up. A jotting or a flight along the rope is wrong."
const nothing_yet = "The jottings settle nothing yet."
const gold_ring = ".awaited.settled"

fn offers_nothing(tab: BrowserTab) -> Bool {
  tab.count(css(".reckoning .primary, .settled, .offer")) == 0
}

test "what's jotted round one +3 court settles its neighbor" {
  tab = open_lesson_4_with_pencil()
  drag_through(tab, [(1, 1), (1, 2), (2, 2), (2, 1), (1, 1)])
  tab.click(court(1, 1))
  expect verdict(tab) == nothing_yet and offers_nothing(tab)
  tab.press("s")
  expect flights_set(tab) == 0 and verdict(tab) == nothing_yet

  for place in [court(1, 1), court(1, 2)] { tab.click(place) }
  expect figures(tab) == ["+3", "0", "+3"] and tab.count(css(".rope.slack .awaited.settled")) == 4
  expect sides_of(tab, 1, 2) == [
    "open, offered: climbs east",
    "open, offered: climbs south",
    "open, offered: climbs west",
    "open, can’t climb north, offered: level",
  ]
  tab.click("Set those 4 flights")
  expect sides_of(tab, 1, 2) == ["climbs east", "climbs south", "climbs west", "level"]
  expect flights_set(tab) == 4 and figures(tab).is_empty()

  tab.click("Undo")
  expect flights_set(tab) == 0 and jottings(tab) == 4
  expect state(tab, middle_flight()) == "open, can’t climb north"
  tab.click("Undo")
  expect jottings(tab) == 0
}

test "S sets just the flights that are settled" {
  tab = open_lesson_4_with_pencil()
  tab.right_click(east_from(1, 1))
  tab.click(court(1, 1))
  expect verdict(tab)
    == "The jottings settle the flight in gold. It must climb as you follow the rope."
  expect is_on(tab, css(gold_ring), east_from(1, 1)) and tab.is_visible("Set that flight")
  tab.press("s")
  expect state(tab, east_from(1, 1)) == "climbs east" and flights_set(tab) == 1
  expect figures(tab).is_empty()

  // That jotting is hidden now, so it counts for nothing.
  tab.click(court(1, 1))
  expect verdict(tab).starts_with("The rope is slack")
}

test "flights that can't be level settle the last by whether the sum is odd, and break no clue" {
  tab = open_tab("/?puzzle=cloister-1")
  tab.click("Pencil")
  for side in [east_from(2, 1), south_from(2, 2), east_from(3, 1)] { tab.right_click(side) }
  tab.click(court(2, 1))
  expect verdict(tab) == "The jottings settle the flight in gold. It must be level."
  expect is_on(tab, css(gold_ring), south_from(2, 1))
  tab.right_click(south_from(2, 1))
  expect verdict(tab) == no_way and offers_nothing(tab)
  expect state(tab, court(2, 1)) == "clue −1" and figures(tab) == ["−1", "0", "−1"]
  tab.press("s")
  expect flights_set(tab) == 0 and verdict(tab) == no_way
}

test "a taut rope goes by set flights alone, whatever is jotted on it" {
  tab = open_tab("/?puzzle=lesson-1")
  tab.click("Pencil")
  tab.click(east_from(1, 1))
  tab.click(court(1, 1))
  expect verdict(tab).starts_with("The rope is taut") and tab.count(css(".settled")) == 0
  tab.click("Set those 4 flights")
  expect tab.is_visible("On to Lesson 2") and tab.count(css("#board .jotting")) == 0
}

test "a rope that goes taut offers all its flights, and no label keeps what a jotting settled" {
  tab = open_lesson_4_with_pencil()
  for _ in 0..3 { tab.click(east_from(1, 1)) }
  tab.click(court(1, 1))
  expect state(tab, east_from(1, 1)) == "open, can’t be level, offered: climbs east"
  expect tab.is_visible("Set that flight")
  tab.click(court(1, 2))
  expect verdict(tab).starts_with("The rope is taut")
  expect tab.count(css(".target[aria-label*=offered]")) == 0
  tab.click("Set those 6 flights")
  expect flights_set(tab) == 6 and state(tab, middle_flight()) == "open"
  tab.click("Undo")
  expect flights_set(tab) == 0 and state(tab, east_from(1, 1)) == "open, can’t be level"
  expect figures(tab).is_empty() and tab.count(css(".rope .strand")) == 0
}

test "a rope round the whole of a Labyrinth answers too, on a phone either way up" {
  set_time_limit(120s)
  (width, height) = each((360, 740), (800, 360))
  tab = open_on_a_phone("/?puzzle=labyrinth-1", width, height)
  tab.click("Pencil")
  clockwise = [(1, 1), (1, 7), (7, 7), (7, 1), (1, 1)]
  for (corners, expected) in [(clockwise[..], no_way), (clockwise.reversed()[..], nothing_yet)] {
    drag_through(tab, corners)
    lasso_the_whole_labyrinth(tab)
    expect jottings(tab) == 24 and figures(tab) == ["−4", "0", "−4"] and verdict(tab) == expected
    expect not tab.overflows_horizontally(css("html, aside"))
    tab.click("Start over")
    expect jottings(tab) == 0
  }
}
