// Playing on a page that's scrolled. A finger's path is fixed on the screen before it starts.
import random
import test_tabs { BoundingBox, BrowserTab, css, wait }
import ../drawing/point { Point, point }
import ./helpers {
  court, east_from, flights_set, jottings, landing, middle, middle_of, open_on_a_phone, south_from,
  state, touch,
}

with test_tabs

fn board(tab: BrowserTab) -> BoundingBox { tab.bounding_box(css("#board")) }

// Returns where that leaves the board.
fn scroll_to_the_foot(tab: BrowserTab) -> BoundingBox {
  unscrolled = board(tab)
  tab.scroll_by(css("#board"), 0.0, 2000.0)
  expect board(tab).y < unscrolled.y
  board(tab)
}

type Gesture = drag | pencil_drag | two_taps

test "the board stays under the finger when a move takes a hint away" {
  tab = open_on_a_phone("/?puzzle=labyrinth-1", 412, 915)
  tab.set_frame_rate(10)
  gesture = each(Gesture.all)
  if gesture == :pencil_drag { tab.tap("Pencil") }
  tab.tap("Hint")
  before = scroll_to_the_foot(tab)
  if gesture == :two_taps {
    flight = middle_of(tab, south_from(5, 3))
    for _ in 0..2 { touch(tab, [flight]) }
  } else {
    touch(tab, [middle_of(tab, landing(5, 3)), middle_of(tab, landing(6, 3))])
  }

  expect (state(tab, south_from(5, 3)), flights_set(tab), jottings(tab)) == match gesture {
    :drag => ("climbs south", 1, 0)
    :pencil_drag => ("open, can’t climb north", 0, 1)
    :two_taps => ("climbs north", 1, 0)
  }

  expect board(tab) == before
}

test "the board stays under the finger when a new lasso changes the sums" {
  tab = open_on_a_phone("/?puzzle=labyrinth-3", 412, 915)
  tab.set_frame_rate(10)
  tab.tap(court(1, 1))
  before = scroll_to_the_foot(tab)
  touch(tab, [middle_of(tab, court(6, 1)), middle_of(tab, court(6, 4))])
  expect tab.count(css("#board [aria-pressed=true]")) == 4
  for column in 1..=4 {
    expect tab.attribute(court(6, column), "aria-pressed") == "true"
  }

  expect board(tab) == before
}

test "the board stays under the finger when a first move takes a link's note away" {
  tab = open_on_a_phone("/?puzzle=lesson-4", 360, 740)
  tab.set_frame_rate(10)
  tab.tap(east_from(2, 1))
  tab.visit("/?puzzle=lesson-4&b=4baamaaa")
  before = scroll_to_the_foot(tab)
  touch(tab, [landing(1, 3), landing(2, 3), landing(2, 1)].map(place => middle_of(tab, place)))
  flights = [south_from(1, 3), east_from(2, 2), east_from(2, 1), east_from(1, 1)]
  expect flights.map(flight => state(tab, flight))
    == ["climbs south", "climbs west", "climbs west", "climbs east"]
  expect flights_set(tab) == 4 and board(tab) == before
}

// Where a finger may land. The board's own corner is beside its places, and does nothing.
fn spots_on(tab: BrowserTab, selector: Str) -> List<Point> {
  if tab.count(css(selector)) == 0 { return [] }
  tab.bounding_boxes(css(selector)).map(box => {
    if selector == "#board" { point(box.x + 1.0, box.y + box.height - 1.0) } else { middle(box) }
  })
}

const things_to_touch: List<Text> = [
  "#board", ".target", "[aria-label^=Court]", ".tools button", ".tools :first-child",
  ".tools :first-child", "aside button", "aside button",
]

test "whatever is touched, only scrolling moves the board, and the notes can be read to their end" {
  set_time_limit(240s)
  (width, height, address) = each(
    (412, 915, "labyrinth-3"),
    (360, 740, "labyrinth-20&b=20{"e".repeat(84)}"),
    (320, 568, "lesson-5&b=unreadable"),
    (800, 600, "abbey-1"),
    (740, 360, "priory-2"),
    (1280, 400, "priory-2"),
  )
  var rng = random.new(width)
  tab = open_on_a_phone("/?puzzle={address}", width, height)
  tab.set_frame_rate(10)
  for _ in 0..40 {
    if rng.chance(0.5) {
      tab.scroll_by(css("html"), 0.0, 2000.0)
      notes = tab.bounding_box(css("aside"))
      expect notes.y + notes.height <= F64(height)
      if rng.chance(0.5) { tab.scroll_by(css("html"), 0.0, -F64(rng.below(400))) }
    }

    selector = things_to_touch[rng.below(things_to_touch.size)]
    spots = spots_on(tab, selector).filter(at => 0.0 < at.y < F64(height))
    if spots.is_empty() { continue }
    stops = if selector is ".target" | "[aria-label^=Court]" { rng.between(1, 3) } else { 1 }
    before = board(tab)
    touch(tab, List.filled_by(stops, _ => spots[rng.below(spots.size)]))
    expect board(tab) == before
  }
}

test "the room that kept the board still is given up once the page is scrolled back" {
  tab = open_on_a_phone("/?puzzle=labyrinth-1", 412, 915)
  at_first = tab.bounding_box(css("html"))
  tab.tap("Hint")
  _ = scroll_to_the_foot(tab)
  touch(tab, [middle_of(tab, south_from(5, 3))])
  tab.scroll_by(css("#board"), 0.0, -2000.0)
  expect tab.bounding_box(css("html")) == at_first
}

test "a win gives up the room that kept the board still, so the stairs come back into sight" {
  tab = open_on_a_phone("/?puzzle=lesson-1", 360, 740)
  tab.set_frame_rate(4)
  tab.tap("Hint")
  before = scroll_to_the_foot(tab)
  tab.press("s")
  wait(500ms)
  expect tab.count(css(".triumph")) == 1 and board(tab).y > before.y
}

test "a tap beside the board's places gives its cursor the focus, without scrolling to it" {
  tab = open_on_a_phone("/?puzzle=labyrinth-1", 412, 915)
  tab.tap("Hint")
  before = scroll_to_the_foot(tab)
  touch(tab, spots_on(tab, "#board"))
  expect tab.is_focused(east_from(1, 1)) and tab.count(css(":focus-visible")) == 0
  expect board(tab) == before
}
