// What answers a tap at each spot of the largest board, on a small phone.
import test_tabs { BoundingBox, BrowserTab, css, wait }
import ../drawing/point { Point, point }
import ./helpers { court, east_from, flights_set, open_on_a_phone, state }

with test_tabs

fn open_labyrinth() -> BrowserTab {
  tab = open_on_a_phone("/?puzzle=labyrinth-1", 360, 740)
  tab.set_reduced_motion(true)
  tab
}

fn middle(box: BoundingBox) -> Point { point(box.x + box.width / 2.0, box.y + box.height / 2.0) }

fn tap_at(tab: BrowserTab, pixel: Point) {
  tab.finger_down(css("html"), pixel.x, pixel.y)
  tab.finger_up()
  wait(50ms)
}

test "a tap 11 pixels from a flight turns it, and one on a clue lassos its court" {
  tab = open_labyrinth()
  for offset in [-11.0, 11.0] {
    tap_at(tab, middle(tab.bounding_box(east_from(2, 1))) + point(0.0, offset))
    expect state(tab, east_from(2, 1)) == "climbs east" and tab.count(css(".reckoning")) == 0
    tab.click("Undo")
  }

  tap_at(tab, middle(tab.bounding_boxes(css(".clue", text: "−3"))[0]))
  expect tab.attribute(court(1, 1), "aria-pressed") == "true" and flights_set(tab) == 0
}
