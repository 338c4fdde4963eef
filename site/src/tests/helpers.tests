// What the page tests share. Rows and columns count from 1 here, as they do in the labels.
import random
import test_tabs { BoundingBox, BrowserTab, TabStorageArea, css, open_blank_tab, open_tab, wait }
import ../drawing/point { Point, point }
import ../rules/grid { Grid }

// Its clues are 0 and -2, over -1 and 4. Landing 1, 2 is a pit, and landing 2, 1 is a peak.
pub fn open_marks_lesson() -> BrowserTab { open_tab("/?puzzle=lesson-3") }

pub fn open_on_a_phone(address: Str, width: Int, height: Int) -> BrowserTab {
  tab = open_blank_tab()
  tab.add_touch_screen()
  tab.resize(width, height)
  tab.visit(address)
  tab
}

// A 6 × 6 board with every flight set, which pushes its courts out of shape. Seed 0 gives the
// narrowest and the widest courts that there can be.
pub fn crooked_board(seed: Int) -> Text {
  var rng = random.new(seed), board = ""
  for flight in (Grid { rows: 6, columns: 6 }).flights() {
    (line, step) = if flight.axis == :east {
      (flight.row, flight.column)
    } else {
      (flight.column, flight.row)
    }

    board.add(
      ["u", "d", "l"][if seed != 0 { rng.below(3) } else if step < 2 { line % 2 } else { 2 }]
    )
  }

  board
}

pub fn visit_crooked_board(tab: BrowserTab, seed: Int) {
  visit_jotted_board(tab, crooked_board(seed), ".".repeat(84))
  expect flights_set(tab) == 84
}

// Loads Labyrinth 1 with these flights and jottings, which are written as they're saved.
pub fn visit_jotted_board(tab: BrowserTab, flights: Str, ruled_out: Str) {
  saved = `{"boards":{"labyrinth-1/jotted":"` + "{flights} {ruled_out}" + `"}}`
  tab.store(:unsent, "timed-progress", saved, is_heard: false)
  tab.visit("/?puzzle=labyrinth-1")
}

pub fn east_from(row: Int, column: Int) -> Text {
  labeled("Flight east from landing {row}, {column}:")
}

pub fn south_from(row: Int, column: Int) -> Text {
  labeled("Flight south from landing {row}, {column}:")
}

pub fn court(row: Int, column: Int) -> Text { labeled("Court {row}, {column}:") }
pub fn landing(row: Int, column: Int) -> Text { labeled("Landing {row}, {column}") }

fn labeled(start: Str) -> Text { css("[aria-label^='{start}']") }

// What a place's label says after its name, such as "climbs east".
pub fn state(tab: BrowserTab, place: Str) -> Text {
  label = tab.attribute(place, "aria-label") else panic("every place has a label")
  label.cut_text(": ").1 else ""
}

pub fn flights_set(tab: BrowserTab) -> Int { tab.count(css(".board .flight[data-slope]")) }

pub fn middle(box: BoundingBox) -> Point {
  point(box.x + box.width / 2.0, box.y + box.height / 2.0)
}

pub fn middle_of(tab: BrowserTab, target: Str) -> Point { middle(tab.bounding_box(target)) }

pub fn has_center_of(outer: BoundingBox, inner: BoundingBox) -> Bool {
  center = middle(inner)
  outer.x < center.x < outer.x + outer.width and outer.y < center.y < outer.y + outer.height
}

// Just one element matches `drawn`, and its middle is on this place.
pub fn is_on(tab: BrowserTab, drawn: Str, place: Str) -> Bool {
  has_center_of(tab.bounding_box(place), tab.bounding_box(drawn))
}

// Every match is wholly inside the window, and inside a part of the page that might cut it off.
pub fn is_in_sight(tab: BrowserTab, part: Str, selector: Str, width: Int, height: Int) -> Bool {
  frame = tab.bounding_box(css(part))
  tab.bounding_boxes(css("{part} :is({selector})")).all(box => {
    box.x >= max(frame.x, 0.0)
      and box.y >= max(frame.y, 0.0)
      and box.x + box.width <= min(frame.x + frame.width, F64(width))
      and box.y + box.height <= min(frame.y + frame.height, F64(height))
  })
}

pub fn move_over(tab: BrowserTab, place: Str) {
  box = tab.bounding_box(place)
  tab.point_at(place, box.width / 2.0, box.height / 2.0)
}

// One drag through these landings, each given by its row and column.
pub fn drag_through(tab: BrowserTab, landings: [(Int, Int)]) {
  for i, (row, column) in landings {
    move_over(tab, landing(row, column))
    if i == 0 { tab.pointer_down() }
  }

  tab.pointer_up()
}

// One finger goes through these points of the window, and lifts. With just one, it's a tap.
pub fn touch(tab: BrowserTab, path: [Point], pause: Duration = 500ms) {
  for i, at in path {
    y = at.y - tab.bounding_box(css("html")).y
    if i == 0 {
      tab.finger_down(css("html"), at.x, y)
    } else {
      tab.finger_move(css("html"), at.x, y)
    }
  }

  tab.finger_up()
  wait(pause)
}

// Unlike `touch`, these two leave the finger down, in the middle of the place.
pub fn put_finger_on(tab: BrowserTab, place: Str, finger: Int = 1) {
  box = tab.bounding_box(place)
  tab.finger_down(place, box.width / 2.0, box.height / 2.0, finger: finger)
}

pub fn slide_finger_to(tab: BrowserTab, place: Str, finger: Int = 1) {
  box = tab.bounding_box(place)
  tab.finger_move(place, box.width / 2.0, box.height / 2.0, finger: finger)
}

pub fn lasso_the_whole_labyrinth(tab: BrowserTab) {
  for row in 1..=6 {
    for column in 1..=6 { tab.press_in(court(row, column), "enter") }
  }
}

pub fn is_pencil_on(tab: BrowserTab) -> Bool { tab.attribute("Pencil", "aria-pressed") == "true" }

// Its clues are +3 and +3, and its answer climbs clockwise round a middle flight that's level.
pub fn open_lesson_4_with_pencil() -> BrowserTab {
  tab = open_tab("/?puzzle=lesson-4")
  tab.click("Pencil")
  tab
}

pub fn middle_flight() -> Text { south_from(1, 2) }

// Clockwise from the top.
pub fn sides_of(tab: BrowserTab, row: Int, column: Int) -> List<Text> {
  [
    east_from(row, column),
    south_from(row, column + 1),
    east_from(row + 1, column),
    south_from(row, column),
  ].map(side => state(tab, side))
}

// How many flights' labels give a jotting.
pub fn jottings(tab: BrowserTab) -> Int { tab.count(css(".target[aria-label*='can’t']")) }

// The clues' total, what has been gained, and what's left.
pub fn figures(tab: BrowserTab) -> List<Text> { tab.texts(css(".reckoning dd")) }

pub fn verdict(tab: BrowserTab) -> Text { tab.texts(css(".verdict")).join("") }

// The label ends with how far the level has got, as in "Abbey 3, new".
pub fn choose(tab: BrowserTab, label: Str) {
  tab.click(css("#choose"))
  tab.click(label)
}

pub fn level_shown(tab: BrowserTab) -> Text { tab.texts(css("#choose")).join("") }

pub fn solve_by_hints(tab: BrowserTab) {
  while tab.is_enabled("Hint") {
    tab.click("Hint")
    tab.click(css("aside .primary"))
  }
}

// All that a browser's storage held at one moment.
pub data Snapshot { texts: Map<(TabStorageArea, Text), Text?> = Map() }

pub fn Snapshot.of(tab: BrowserTab) -> Snapshot {
  var snapshot = Snapshot {}
  for area in [TabStorageArea.local, TabStorageArea.unsent] {
    for key in tab.stored_keys(area) { snapshot.texts[(area, key)] = tab.stored(area, key) }
  }

  snapshot
}

// Kills the browser that has just this tab, so its storage goes back to what was on disk.
pub fn crash(tab: BrowserTab, on_disk: Snapshot) {
  for (area, key) in Snapshot.of(tab).texts.keys() { tab.store(area, key, none, is_heard: false) }
  for (area, key), text in on_disk.texts { tab.store(area, key, text, is_heard: false) }
  tab.close()
  wait(10s)
}

// A moment after a page opens, the area `:unsent` gets back what it had before the crash, even over
// what has been saved there since. test/killed_browser.py has the real thing.
pub fn recover(tab: BrowserTab, before_crash: Snapshot) {
  for (area, key), text in before_crash.texts {
    if area == :unsent { tab.store(area, key, text) }
  }

  wait(1s)
}
