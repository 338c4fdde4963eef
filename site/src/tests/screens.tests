import test_tabs { css, open_tab }

with test_tabs

test "the largest puzzle fits a small phone and a laptop, with its tools in sight" {
  tab = open_tab("/?puzzle=labyrinth-20")
  expect tab.title() == "Labyrinth 20 · Stairs That Never Add Up"
  tab.click("Hint")
  for (width, height) in [(320, 568), (390, 800), (1280, 640)] {
    tab.resize(width, height)
    expect not tab.overflows_horizontally(css("html"))
    for box in tab.bounding_boxes(css(".building, .tools button")) {
      expect box.x >= 0.0 and box.x + box.width <= F64(width) and box.y + box.height <= F64(height)
    }
  }
}

test "random clicks, keys and reloads don't make the page panic" {
  set_time_limit(120s)
  tab = open_tab("/?puzzle=lesson-4")
  tab.set_frame_rate(4)
  tab.run_random_steps(50)
}
