import test_tabs { BrowserTab, css, open_blank_tab, open_tab, wait }
import ../drawing/layout { pitch }
import ./helpers {
  court, east_from, flights_set, landing, level_shown, solve_by_hints, south_from, state,
}

with test_tabs

fn monks(tab: BrowserTab) -> Int { tab.count(css(".board .monk")) }
fn climbed(tab: BrowserTab) -> Text { tab.texts(css(".triumph dd"))[0] }

test "the last flight brings out the monks, who climb until they're told to rest" {
  tab = open_tab("/?puzzle=lesson-4")
  tab.set_frame_rate(10)
  tab.drag(court(1, 1), court(1, 2))
  tab.click("Set those 6 flights")
  tab.double_click(south_from(1, 2))
  expect tab.count(css(".triumph")) == 0
  tab.click(south_from(1, 2))
  expect tab.has_text(css(".triumph"), "a loop of 6 flights")
  expect tab.has_text(css(".triumph"), "Each lap takes them 6 higher")
  expect climbed(tab) == "0" and monks(tab) == 0

  // The view takes under two seconds to swing round, and a flight takes a little under two.
  wait(6s)
  expect monks(tab) == 8 and climbed(tab) == "+2"
  tab.click("Let them rest")
  wait(4s)
  expect climbed(tab) == "+2"
  tab.click("See the plan")
  wait(1s)
  expect monks(tab) == 0 and tab.attribute(css(".board > g"), "transform") == "scale(1 1) rotate(0)"

  // Solving it afresh starts the count afresh.
  tab.click("Undo")
  tab.click("Redo")
  expect climbed(tab) == "0" and tab.is_visible("See the plan")
}

test "stairs that are all set, but break a clue, aren't a solution" {
  tab = open_tab("/")
  for flight in [east_from(1, 1), south_from(1, 1), south_from(1, 2), east_from(2, 1)] {
    tab.click(flight)
  }

  expect state(tab, court(1, 1)) == "clue +4, broken" and tab.count(css(".triumph")) == 0
}

test "a drag that runs on past the last flight doesn't spoil the answer, or outlast an undo" {
  tab = open_tab("/")
  tab.set_frame_rate(10)
  tab.point_at(css(".board"), 0.0, 0.0)
  tab.pointer_down()

  // This goes clockwise round the court, and then back along the last flight.
  for (x, y) in [(1.0, 0.0), (1.0, 1.0), (0.0, 1.0), (0.0, 0.0), (0.0, 1.0)] {
    tab.point_at(css(".board"), x * pitch, y * pitch)
  }

  tab.hover(css("h1"))
  tab.pointer_up()
  wait(2s)
  expect monks(tab) == 6
  tab.click("Undo")
  wait(1s)
  for place in [landing(1, 1), landing(1, 2)] { tab.hover(place) }
  expect monks(tab) == 0 and flights_set(tab) == 0
}

test "after a winning drag that ends off the board, hovering while it swings back builds nothing" {
  tab = open_tab("/")
  tab.set_frame_rate(10)
  tab.point_at(css(".board"), 0.0, 0.0)
  tab.pointer_down()
  for (x, y) in [(1.0, 0.0), (1.0, 1.0), (0.0, 1.0), (0.0, 0.0)] {
    tab.point_at(css(".board"), x * pitch, y * pitch)
  }

  tab.hover(css("h1"))
  tab.pointer_up()
  wait(2s)
  tab.click("Undo")
  for (x, y) in [(1.0, 0.0), (1.0, 1.0)] { tab.point_at(css(".board"), x * pitch, y * pitch) }
  expect flights_set(tab) == 0 and tab.is_enabled("Redo")
}

test "hints alone solve a puzzle, and the next one starts flat and empty" {
  tab = open_tab("/?puzzle=lesson-5")
  tab.set_frame_rate(10)
  solve_by_hints(tab)

  // Two flights of this loop are level.
  expect tab.has_text(css(".triumph"), "a loop of 8 flights")
  expect tab.has_text(css(".triumph"), "Each lap takes them 6 higher")
  wait(1s)
  tab.click("On to Cloister 1")
  expect level_shown(tab) == "Cloister 1" and flights_set(tab) == 0
  tab.click(east_from(1, 1))
  wait(2s)
  expect flights_set(tab) == 1 and tab.count(css(".target")) == 49
}

test "the last puzzle in the book leads on to no other, and is counted as solved" {
  set_time_limit(240s)
  tab = open_tab("/?puzzle=labyrinth-20")
  tab.set_frame_rate(4)
  solve_by_hints(tab)
  expect tab.has_text(css(".triumph"), "a loop of 28 flights")
  expect tab.has_text(css(".triumph"), "Each lap takes them 22 higher")
  expect tab.count(css("button"), showing: "On to") == 0
  expect tab.is_visible("That was the last puzzle in the book. The monks will go on without you.")
  tab.reload()
  tab.click(css("#choose"))
  expect tab.texts(css(".score")) == ["0 of 5", "0 of 20", "0 of 20", "0 of 20", "1 of 20"]
}

test "for someone who wants less motion, the monks wait to be asked" {
  tab = open_blank_tab()
  tab.set_frame_rate(10)
  tab.set_reduced_motion(true)
  tab.visit("/")
  solve_by_hints(tab)
  wait(5s)
  expect monks(tab) == 6 and climbed(tab) == "0"
  tab.click("Let them walk")
  wait(2s)
  expect climbed(tab) == "+1"
}

test "the bells are silent until they're asked for, and can be stopped" {
  tab = open_tab("/?puzzle=lesson-4")
  tab.set_frame_rate(10)
  solve_by_hints(tab)
  tab.click("Ring a scale that rises for ever")
  wait(4s)
  expect climbed(tab) == "+1"
  tab.click("Still the bells")
  expect tab.is_visible("Ring a scale that rises for ever") and tab.browser_messages().is_empty()
}
