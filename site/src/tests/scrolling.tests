// Playing on a page that's scrolled. A finger's path is fixed on the screen before it starts.
import test_tabs { BoundingBox, BrowserTab, css, wait }
import ../drawing/point { Point, point }
import ./helpers {
  court, east_from, flights_set, jottings, landing, open_on_a_phone, south_from, state,
}

with test_tabs

fn board(tab: BrowserTab) -> BoundingBox { tab.bounding_box(css("#board")) }

fn spot(tab: BrowserTab, target: Str) -> Point {
  box = tab.bounding_box(target)
  point(box.x + box.width / 2.0, box.y + box.height / 2.0)
}

// One finger goes through these points of the window. With just one, it's a tap.
fn touch(tab: BrowserTab, path: [Point]) {
  for i, at in path {
    y = at.y - tab.bounding_box(css("html")).y
    if i == 0 {
      tab.finger_down(css("html"), at.x, y)
    } else {
      tab.finger_move(css("html"), at.x, y)
    }
  }

  tab.finger_up()
  wait(500ms)
}

// Returns where that leaves the board.
fn scroll_to_the_foot(tab: BrowserTab) -> BoundingBox {
  unscrolled = board(tab)
  tab.scroll_by(css("#board"), 0.0, 2000.0)
  expect board(tab).y < unscrolled.y
  board(tab)
}

type Gesture = drag | pencil_drag | two_taps

test "the board stays under the finger when a move takes a hint away" {
  tab = open_on_a_phone("/?puzzle=labyrinth-1", 412, 915)
  tab.set_frame_rate(10)
  gesture = each(Gesture.all)
  if gesture == :pencil_drag { tab.tap("Pencil") }
  tab.tap("Hint")
  before = scroll_to_the_foot(tab)
  if gesture == :two_taps {
    flight = spot(tab, south_from(5, 3))
    for _ in 0..2 { touch(tab, [flight]) }
  } else {
    touch(tab, [spot(tab, landing(5, 3)), spot(tab, landing(6, 3))])
  }

  expect (state(tab, south_from(5, 3)), flights_set(tab), jottings(tab)) == match gesture {
    :drag => ("climbs south", 1, 0)
    :pencil_drag => ("open, can’t climb north", 0, 1)
    :two_taps => ("climbs north", 1, 0)
  }

  expect board(tab) == before
}

test "the board stays under the finger when a new lasso changes the sums" {
  tab = open_on_a_phone("/?puzzle=labyrinth-3", 412, 915)
  tab.set_frame_rate(10)
  tab.tap(court(1, 1))
  before = scroll_to_the_foot(tab)
  touch(tab, [spot(tab, court(6, 1)), spot(tab, court(6, 4))])
  expect tab.count(css("#board [aria-pressed=true]")) == 4
  for column in 1..=4 {
    expect tab.attribute(court(6, column), "aria-pressed") == "true"
  }

  expect board(tab) == before
}

test "the board stays under the finger when a first move takes a link's note away" {
  tab = open_on_a_phone("/?puzzle=lesson-4", 360, 740)
  tab.set_frame_rate(10)
  tab.tap(east_from(2, 1))
  tab.visit("/?puzzle=lesson-4&b=4baamaaa")
  before = scroll_to_the_foot(tab)
  touch(tab, [landing(1, 3), landing(2, 3), landing(2, 1)].map(place => spot(tab, place)))
  flights = [south_from(1, 3), east_from(2, 2), east_from(2, 1), east_from(1, 1)]
  expect flights.map(flight => state(tab, flight))
    == ["climbs south", "climbs west", "climbs west", "climbs east"]
  expect flights_set(tab) == 4 and board(tab) == before
}
