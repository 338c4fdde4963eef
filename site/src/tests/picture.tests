// These read the drawing itself, and check that each thing is where it belongs.
import test_tabs { BoundingBox, BrowserTab, css, open_tab, wait }
import ./helpers {
  court, crooked_board, east_from, flights_set, has_center_of, is_on, landing, middle,
  open_lesson_4_with_pencil, open_marks_lesson, open_on_a_phone, sides_of, solve_by_hints,
  south_from, state, visit_crooked_board, visit_jotted_board,
}

with test_tabs

test "each clue is in its court, and each mark and sign is on its place" {
  tab = open_marks_lesson()
  for (clue, row, column) in [("0", 1, 1), ("−2", 1, 2), ("−1", 2, 1), ("+4", 2, 2)] {
    expect is_on(tab, css(".board .clue", text: clue), court(row, column))
  }

  expect is_on(tab, css(".board .peak"), landing(2, 1))
  expect is_on(tab, css(".board .pit"), landing(1, 2))
  tab.right_click(east_from(3, 1))
  tab.click(east_from(1, 2))
  wait(1s)
  expect is_on(tab, css(".board .level"), east_from(3, 1))
  expect is_on(tab, css(".board .uphill"), east_from(1, 2))
}

test "a broken clue has a ring round it, until it's mended" {
  tab = open_tab("/?puzzle=cloister-1")
  for flight in [east_from(2, 1), south_from(2, 2)] { tab.click(flight) }
  wait(1s)
  expect state(tab, court(2, 1)) == "clue −1, broken"
  clue = tab.bounding_box(css(".clue.broken", text: "−1"))
  rings = tab.bounding_boxes(css(".fault"))
  expect rings.size == tab.count(css(".clue.broken"))
  expect rings.any(ring => has_center_of(clue, ring) and ring.width > 1.3 * clue.width)
  tab.click("Start over")
  expect tab.count(css(".fault")) == 0
}

test "nothing is drawn over a clue, whatever the shape of its court" {
  set_time_limit(120s)
  tab = open_tab("/")
  visit_crooked_board(tab, each(0..4))

  // A lasso of every other court has its rope on all four sides of each.
  for color in 0..2 {
    for row in 1..=6 {
      for column in 1..=6 {
        if (row + column) % 2 == color { tab.press_in(court(row, column), "enter") }
      }
    }

    drawn = tab.bounding_boxes(css("#board :is(.rope > *, .sign, .mark, .tread, .landing)"))
    for clue in tab.bounding_boxes(css("#board .clue")) {
      expect drawn.filter(box => box.overlaps(clue)) == []
    }

    tab.press("escape")
  }
}

test "a jotting shows the two slopes that are left, each arrow at the end that it points to" {
  tab = open_lesson_4_with_pencil()
  flight = each(east_from(2, 2), south_from(1, 2))

  // Each is whether an arrow points east or south, and how many level signs there are.
  turns: List<(List<Bool>, Int)> = [([false], 1), ([true], 1), ([false, true], 0)]
  for (arrows, levels) in turns {
    tab.click(flight)
    expect is_on(tab, css("#board .jotting"), flight) and tab.count(css("#board .sign")) == 0
    center = diagonal(tab.bounding_box(css("#board .jotting")))
    expect tab.bounding_boxes(css("#board .may-climb")).map(box => diagonal(box) > center) == arrows
    expect tab.count(css("#board .may-be-level")) == levels
  }

  tab.click("Pencil")
  tab.click(flight)
  expect tab.count(css("#board .jotting")) == 0 and tab.count(css("#board .sign")) == 1
}

// This grows as a box's center goes east or south.
fn diagonal(box: BoundingBox) -> F64 { middle(box).x + middle(box).y }

test "on a phone, jottings are large enough to read, and cross no clue or mark" {
  tab = open_on_a_phone("/", 360, 740)

  // An open flight lies just as a level one does, so the courts are as crooked as ever.
  flights = crooked_board(each(0..4)).replace("l", ".")
  visit_jotted_board(tab, flights, "udl".repeat(28))
  drawn = tab.bounding_boxes(css("#board .jotting"))
  expect drawn.size == flights.bytes.count(letter => letter == '.')
  expect drawn.all(box => max(box.width, box.height) >= 20.0 and min(box.width, box.height) >= 8.0)
  for clue in tab.bounding_boxes(css("#board :is(.clue, .mark)")) {
    expect drawn.filter(box => box.overlaps(clue)) == []
  }
}

// Which way the arrow that's offered on this flight points, in degrees clockwise from east.
fn offered_arrow(tab: BrowserTab, flight: Str) -> Int? {
  degrees = [0, 90, 180, -90, -180].first_where(turn => {
    arrows = css(".offer[transform$='rotate({turn})'] .offered-climb")
    tab.count(arrows) > 0
      and tab.bounding_boxes(arrows).any(arrow => has_center_of(tab.bounding_box(flight), arrow))
  })

  degrees.map(turn => turn.floor_mod(360))
}

test "on a phone, each flight that jottings settle shows its slope, as large as a jotting" {
  tab = open_on_a_phone("/?puzzle=labyrinth-3", 360, 740)
  tab.tap("Pencil")
  tab.tap(east_from(3, 1))
  jotting = tab.bounding_box(css("#board .jotting"))
  tab.tap(court(3, 1))
  expect sides_of(tab, 3, 1) == [
    "open, can’t climb east, offered: level",
    "open, offered: climbs south",
    "open, offered: climbs west",
    "open, offered: climbs north",
  ]

  expect is_on(tab, css(".offered-level"), east_from(3, 1))
  expect [south_from(3, 2), east_from(4, 1), south_from(3, 1)].map(side => offered_arrow(tab, side))
    == [90, 180, 270]
  expect flights_set(tab) == 0 and tab.count(css("#board :is(.sign, .count)")) == 0
  offers = tab.bounding_boxes(css(".offer"))
  kept = tab.bounding_box(css("#board .jotting"))
  expect offers.size == 4 and is_on(tab, css("#board .jotting"), east_from(3, 1))
  expect (kept.width - jotting.width).abs() < 0.01 and not offers.any(offer => offer.overlaps(kept))
  for offer in offers {
    expect max(offer.width, offer.height) >= jotting.width
    expect min(offer.width, offer.height) >= jotting.height
  }

  for clue in tab.bounding_boxes(css("#board .clue")) {
    expect tab.bounding_boxes(css(".rope > *")).filter(box => box.overlaps(clue)) == []
  }

  tab.tap("Drop the lasso")
  expect tab.count(css(".offer")) == 0 and is_on(tab, css("#board .jotting"), east_from(3, 1))
  expect sides_of(tab, 3, 1) == ["open, can’t climb east", "open", "open", "open"]
}

test "no offer crosses a clue, even beside a jotting in the narrowest courts" {
  set_time_limit(120s)
  tab = open_on_a_phone("/", 360, 740)
  flights = crooked_board(each(0..4)).replace("l", ".")
  visit_jotted_board(tab, flights, "udl".repeat(28))
  clues = tab.bounding_boxes(css("#board .clue"))
  var plates = 0
  for i in 0..36 {
    tab.press_in(court(i / 6 + 1, i % 6 + 1), "enter")
    if tab.count(css(".plate")) > 0 {
      for plate in tab.bounding_boxes(css(".plate")) {
        expect clues.filter(clue => clue.overlaps(plate)) == []
        plates += 1
      }
    }

    tab.press("escape")
  }

  expect plates > 0
}

test "an offered arrow points uphill where the flight descends along the rope" {
  tab = open_tab("/?puzzle=labyrinth-3")
  tab.click("Pencil")
  tab.right_click(east_from(2, 1))
  tab.click(court(2, 1))
  expect state(tab, court(2, 1)) == "clue −3"
  expect state(tab, east_from(2, 1)) == "open, can’t be level, offered: climbs west"
  expect offered_arrow(tab, east_from(2, 1)) == 180
}

test "the rope's arrows go clockwise" {
  tab = open_tab("/?puzzle=lesson-1")
  tab.click(court(1, 1))

  // These are the middles of its north, east, south and west sides.
  for (side, degrees) in [
    ("56.0 20.0", 0), ("92.0 56.0", 90), ("56.0 92.0", 180), ("20.0 56.0", 270),
  ] {
    transform =
      tab.attribute(css(".direction[transform^='translate({side})']"), "transform") else ""
    angle = (transform.cut_text("rotate(").1 else "").replace(")", "").to_int()
    expect angle.map(drawn => drawn.floor_mod(360)) == degrees
  }
}

test "every monk stands on the route" {
  tab = open_tab("/?puzzle=lesson-5")
  tab.set_frame_rate(10)
  solve_by_hints(tab)
  wait(3s)

  // The route is drawn under the camera's transform, and the monks are placed by its sums.
  route = tab.bounding_box(css(".footprints"))
  feet = tab.bounding_boxes(css(".lamplight"))
  margin = feet[0].width / 2.0
  around = BoundingBox {
    x: route.x - margin,
    y: route.y - margin,
    width: route.width + 2.0 * margin,
    height: route.height + 2.0 * margin,
  }

  expect feet.size == 10 and feet.all(pool => has_center_of(around, pool))
}
