import test_tabs { BrowserTab, css, open_tab }
import ./helpers {
  court, drag_through, east_from, is_in_sight, lasso_the_whole_labyrinth, open_on_a_phone,
}

with test_tabs

type Side = below | beside

fn side_of_the_board(tab: BrowserTab, part: Str) -> Side? {
  (board, box) = (tab.bounding_box(css("#board")), tab.bounding_box(css(part)))
  if box.x >= board.x + board.width { return :beside }
  if box.y >= board.y + board.height { :below } else { none }
}

test "the layout changes at just the widths and heights where it should" {
  tab = open_tab("/?puzzle=cloister-2")
  screens: List<(Int, Int, Side, Side, Bool)> = [
    (897, 700, :below, :beside, true),
    (1025, 480, :below, :beside, false),
    (896, 700, :below, :below, false),
    (719, 480, :below, :below, false),
    (720, 481, :below, :below, false),
    (720, 480, :beside, :beside, false),
    (1024, 480, :beside, :beside, false),
  ]

  for (width, height, tools, notes, link_has_words) in screens {
    tab.resize(width, height)
    expect side_of_the_board(tab, ".tools") == tools and side_of_the_board(tab, "aside") == notes
    expect tab.has_text(css(".copy-link"), "Copy a link to this board") == link_has_words
  }
}

test "the script that keeps the board still starts at just the width where the notes go below it" {
  tab = open_tab("/?puzzle=cloister-2")
  for rems in reverse 48..=64 {
    tab.resize(rems * 16, 700)
    style = tab.attribute(css(".page"), "style") else ""
    expect style.contains("--least-height: 700px") == (side_of_the_board(tab, "aside") == :below)
  }
}

test "the largest puzzle fits a small phone and a laptop, with its tools in sight" {
  tab = open_tab("/?puzzle=labyrinth-20")
  expect tab.title() == "Labyrinth 20 · Stairs That Never Add Up"
  tab.click("Hint")
  for (width, height) in [(320, 568), (390, 800), (1280, 640)] {
    tab.resize(width, height)
    expect not tab.overflows_horizontally(css("html"))
    for box in tab.bounding_boxes(css(".building, .tools button")) {
      expect box.x >= 0.0 and box.x + box.width <= F64(width) and box.y + box.height <= F64(height)
    }
  }
}

test "a phone on its side shows a large building, the tools and a hint together" {
  set_time_limit(120s)
  tab = open_on_a_phone("/?puzzle=labyrinth-1", 800, 360)
  tab.set_frame_rate(4)
  for marks_set in 0..=4 {
    tab.click("Hint")
    expect tab.bounding_box(css(".building")).width >= 270.0
    expect is_in_sight(tab, "body", "#board, .tools button", 800, 360)
    expect is_in_sight(tab, "aside", ".advice, .reckoning", 800, 360)
    if marks_set < 4 { tab.click("Set its flights") }
  }

  expect tab.count(css(".reckoning dd")) == 3 and tab.count(css(".reckoning .primary")) == 1
}

test "on any phone's side, every kind of note is in sight beside the whole board" {
  set_time_limit(120s)
  (width, height) = each((800, 360), (640, 360), (667, 375), (932, 430))
  tab = open_on_a_phone("/?puzzle=lesson-3", width, height)
  tab.set_frame_rate(4)

  // The hints go through a mistake, the marks and the lassos, for a reader who has scrolled down.
  tab.click(east_from(3, 2))
  tab.scroll_by(css(".lesson"), 0.0, 500.0)
  while tab.is_enabled("Hint") {
    tab.press("h")
    expect is_in_sight(tab, "body", "#board, .tools button, header > *", width, height)
    expect is_in_sight(tab, "aside", ".advice, .reckoning", width, height)
    expect not tab.overflows_horizontally(css("html, .tools, aside"))
    tab.click(css("aside .primary"))
  }

  expect is_in_sight(tab, "aside", ".triumph h2, .triumph .primary", width, height)
  tab.visit("/?puzzle=labyrinth-1")
  lasso_the_whole_labyrinth(tab)
  expect tab.bounding_box(css(".building")).width >= 270.0
  expect is_in_sight(tab, "aside", ".reckoning", width, height)
}

test "on a phone's side, every note on jottings is in sight" {
  set_time_limit(120s)
  (width, height) = each((800, 360), (640, 360))
  tab = open_on_a_phone("/?puzzle=lesson-4", width, height)
  tab.set_frame_rate(4)
  tab.press("p")

  // These give a wrong jotting, a lasso's hint, one flight that's settled, and then four.
  for (place, keys) in [
    (east_from(1, 1), "enter h"), (east_from(1, 1), "0 h"), (court(1, 2), "enter"),
    (east_from(2, 1), "shift+right"),
  ] {
    for key in keys.split(' ') { tab.press_in(place, key) }
    expect tab.count(css("aside .primary")) == 1
    expect is_in_sight(tab, "aside", ".advice, .reckoning", width, height)
  }

  tab.visit("/?puzzle=labyrinth-1")
  tab.press("p")
  drag_through(tab, [(1, 1), (1, 7), (7, 7), (7, 1), (1, 1)])
  lasso_the_whole_labyrinth(tab)
  expect tab.count(css(".no-way")) == 1 and is_in_sight(tab, "aside", ".reckoning", width, height)
}

test "random clicks, keys and reloads don't make the page panic" {
  set_time_limit(120s)
  tab = open_tab("/?puzzle=lesson-4")
  tab.set_frame_rate(4)
  tab.run_random_steps(50)
}

// Each screen's third number is the least width that the building may have there, in pixels.
test "all five tools fit a phone either way up, and leave the building large" {
  (width, height, building) = each(
    (320, 568, 289.0),
    (360, 740, 327.0),
    (568, 320, 251.0),
    (640, 360, 289.0),
    (740, 360, 289.0),
    (800, 360, 289.0),
  )
  tab = open_on_a_phone("/?puzzle=labyrinth-1", width, height)
  tab.click("Pencil")
  expect tab.bounding_box(css(".building")).width >= building
  expect is_in_sight(tab, "body", "#board", width, height)
  expect is_in_sight(tab, ".tools", "button", width, height)
  expect not tab.overflows_horizontally(css("html, .tools, .tools button"))
  tools = tab.bounding_boxes(css(".tools button"))
  expect tools.size == 5 and tools.all(tool => min(tool.width, tool.height) >= 36.0)
}

test "the tools fit in one row at every width, up to a laptop's" {
  set_time_limit(120s)
  tab = open_tab("/?puzzle=lesson-2")
  for height in [360, 740] {
    for width in (if height == 360 { 568 } else { 320 })..1024 by 12 {
      tab.resize(width, height)
      expect is_in_sight(tab, ".tools", "button", width, height)
      expect not tab.overflows_horizontally(css("html, .tools button"))
    }
  }
}

// Each screen's third number is the least width that the building may have there, in pixels.
test "the longest title leaves room for the link's button, and for a large building" {
  (width, height, building) =
    each((320, 568, 289.0), (360, 740, 327.0), (568, 320, 251.0), (800, 360, 289.0))
  tab = open_on_a_phone("/?puzzle=labyrinth-20&b=20{"e".repeat(84)}", width, height)
  (link, help) = (tab.bounding_box("Copy a link to this board"), tab.bounding_box("How to play"))
  expect link.width >= help.width and link.height >= help.height
  tab.tap("Copy a link to this board")
  expect tab.bounding_box(css(".building")).width >= building
  expect is_in_sight(tab, "body", "#board, header > *, .link-note, .toast", width, height)
  expect not tab.overflows_horizontally(css("html, header, aside"))
}

test "a link's warning is in sight before the first move, on a small phone either way up" {
  (width, height) = each((320, 568), (568, 320))
  tab = open_on_a_phone("/?puzzle=lesson-4", width, height)
  tab.tap(east_from(2, 1))
  tab.visit("/?puzzle=lesson-4&b=4baamaaa")
  expect tab.has_text(css(".link-note"), "lost")
  expect is_in_sight(tab, "aside", ".link-note p", width, height)
}
