// Where the notes scroll beside the board, what's new in them has to come into sight.
import random
import test_tabs { BrowserTab, css, open_tab }
import ./helpers { court, east_from, is_in_sight }

with test_tabs

fn scroll_the_notes(tab: BrowserTab, pixels: F64) { tab.scroll_by(css("aside"), 0.0, pixels) }

test "on a small laptop, a hint or a lasso comes into sight from the foot of the first lesson" {
  (width, height) = each((1280, 600), (1366, 650))
  tab = open_tab("/")
  tab.set_frame_rate(10)
  tab.resize(width, height)
  board = tab.bounding_box(css("#board"))
  target = each("Hint", court(1, 1))
  for _ in 0..(if target == "Hint" { 2 } else { 1 }) {
    scroll_the_notes(tab, 2000.0)
    expect not is_in_sight(tab, "aside", ".note", width, height)
    tab.click(target)
    expect tab.is_visible("Set those 4 flights")
      and tab.count(css(".advice")) == Int(target == "Hint")
    expect is_in_sight(tab, "aside", ".advice, .reckoning", width, height)
    expect tab.bounding_box(css("#board")) == board
  }
}

// Whether these parts of the notes could all be in sight at once.
fn has_room_for(tab: BrowserTab, selector: Str) -> Bool {
  boxes = tab.bounding_boxes(css("aside :is({selector})"))
  room = tab.bounding_box(css("aside")).height
  boxes.all(upper => boxes.all(lower => lower.y + lower.height - upper.y < room))
}

// The first has to be in sight, and so do as many of the rest as there's room for.
fn expect_in_sight(tab: BrowserTab, parts: [Text], width: Int, height: Int) {
  for count in 1..=parts.size {
    selector = parts[..count].join(", ")
    if count == 1 or has_room_for(tab, selector) {
      expect is_in_sight(tab, "aside", selector, width, height)
    }
  }
}

test "wherever the notes are beside the board, each hint and each lasso's sums come into sight" {
  set_time_limit(240s)
  (width, height, level) = each(
    (1280, 600, "lesson-5"),
    (1280, 360, "lesson-3"),
    (920, 490, "priory-2"),
    (568, 320, "lesson-5&b=unreadable"),
    (568, 220, "priory-2"),
  )
  var rng = random.new(width + height)
  tab = open_tab("/?puzzle={level}")
  tab.set_frame_rate(4)
  tab.resize(width, height)
  for _ in 0..25 {
    if rng.chance(0.2) {
      tab.press_in(east_from(rng.between(1, 2), rng.between(1, 2)), "enter")
    }

    tossed = court(rng.between(1, 2), rng.between(1, 2))
    tab.focus(tossed)
    tab.scroll_by(css("html"), 0.0, F64(rng.between(-300, 300)))
    for _ in 0..2 { scroll_the_notes(tab, F64(rng.between(-300, 600))) }
    board = tab.bounding_box(css("#board"))
    if rng.chance(0.5) {
      tab.press("h")
      expect_in_sight(
        tab,
        [".advice p", ".advice button, dl", ".reckoning .primary"],
        width,
        height,
      )
      expect tab.bounding_box(css("#board")) == board
      if rng.chance(0.3) { tab.click(css("aside .primary")) }
    } else {
      tab.press("enter")
      if tab.count(css(".reckoning")) == 1 {
        expect_in_sight(tab, ["dl", ".reckoning .primary"], width, height)
      }
    }
  }
}

test "with no new hint or lasso, the notes stay where they were scrolled" {
  tab = open_tab("/")
  tab.set_frame_rate(10)
  tab.resize(1280, 600)
  tab.click(court(1, 1))
  scroll_the_notes(tab, 2000.0)
  lesson = tab.bounding_box(css(".lesson"))
  for target in [east_from(1, 1), "Pencil", east_from(2, 1), "Undo", "Redo"] {
    tab.click(target)
    expect (tab.bounding_box(css(".lesson")).y - lesson.y).abs() < 1.0
  }
}
