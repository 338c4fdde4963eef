// These read the drawing itself, and check that each thing is where it belongs.
import test_tabs { BoundingBox, BrowserTab, css, open_tab, wait }
import ./helpers {
  court, east_from, landing, open_marks_lesson, solve_by_hints, south_from, state,
  visit_crooked_board,
}

with test_tabs

fn has_center_of(outer: BoundingBox, inner: BoundingBox) -> Bool {
  (x, y) = (inner.x + inner.width / 2.0, inner.y + inner.height / 2.0)
  outer.x < x < outer.x + outer.width and outer.y < y < outer.y + outer.height
}

fn is_on(tab: BrowserTab, drawn: Str, place: Str) -> Bool {
  has_center_of(tab.bounding_box(place), tab.bounding_box(drawn))
}

test "each clue is in its court, and each mark and sign is on its place" {
  tab = open_marks_lesson()
  for (clue, row, column) in [("0", 1, 1), ("−2", 1, 2), ("−1", 2, 1), ("+4", 2, 2)] {
    expect is_on(tab, css(".board .clue", text: clue), court(row, column))
  }

  expect is_on(tab, css(".board .peak"), landing(2, 1))
  expect is_on(tab, css(".board .pit"), landing(1, 2))
  tab.right_click(east_from(3, 1))
  tab.click(east_from(1, 2))
  wait(1s)
  expect is_on(tab, css(".board .level"), east_from(3, 1))
  expect is_on(tab, css(".board .uphill"), east_from(1, 2))
}

test "a broken clue has a ring round it, until it's mended" {
  tab = open_tab("/?puzzle=cloister-1")
  for flight in [east_from(2, 1), south_from(2, 2)] { tab.click(flight) }
  wait(1s)
  expect state(tab, court(2, 1)) == "clue −1, broken"
  clue = tab.bounding_box(css(".clue.broken", text: "−1"))
  rings = tab.bounding_boxes(css(".fault"))
  expect rings.size == tab.count(css(".clue.broken"))
  expect rings.any(ring => has_center_of(clue, ring) and ring.width > 1.3 * clue.width)
  tab.click("Start over")
  expect tab.count(css(".fault")) == 0
}

test "nothing is drawn over a clue, whatever the shape of its court" {
  set_time_limit(120s)
  tab = open_tab("/")
  visit_crooked_board(tab, each(0..4))

  // A lasso of every other court has its rope on all four sides of each.
  for color in 0..2 {
    for row in 1..=6 {
      for column in 1..=6 {
        if (row + column) % 2 == color { tab.press_in(court(row, column), "enter") }
      }
    }

    drawn = tab.bounding_boxes(css("#board :is(.rope > *, .sign, .mark, .tread, .landing)"))
    for clue in tab.bounding_boxes(css("#board .clue")) {
      expect drawn.filter(box => box.overlaps(clue)) == []
    }

    tab.press("escape")
  }
}

test "the rope's arrows go clockwise" {
  tab = open_tab("/?puzzle=lesson-1")
  tab.click(court(1, 1))

  // These are the middles of its north, east, south and west sides.
  for (middle, degrees) in [
    ("56.0 20.0", 0), ("92.0 56.0", 90), ("56.0 92.0", 180), ("20.0 56.0", 270),
  ] {
    transform =
      tab.attribute(css(".direction[transform^='translate({middle})']"), "transform") else ""
    angle = (transform.cut_text("rotate(").1 else "").replace(")", "").to_int()
    expect angle.map(drawn => drawn.floor_mod(360)) == degrees
  }
}

test "every monk stands on the route" {
  tab = open_tab("/?puzzle=lesson-5")
  tab.set_frame_rate(10)
  solve_by_hints(tab)
  wait(3s)

  // The route is drawn under the camera's transform, and the monks are placed by its sums.
  route = tab.bounding_box(css(".footprints"))
  feet = tab.bounding_boxes(css(".lamplight"))
  margin = feet[0].width / 2.0
  around = BoundingBox {
    x: route.x - margin,
    y: route.y - margin,
    width: route.width + 2.0 * margin,
    height: route.height + 2.0 * margin,
  }

  expect feet.size == 10 and feet.all(pool => has_center_of(around, pool))
}
