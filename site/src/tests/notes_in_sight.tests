// Where the notes scroll beside the board, what's new in them has to come into sight.
import test_tabs { BrowserTab, css, open_tab }
import ./helpers { court, is_in_sight }

with test_tabs

fn scroll_the_notes(tab: BrowserTab, pixels: F64) { tab.scroll_by(css("aside"), 0.0, pixels) }

test "on a small laptop, a hint or a lasso comes into sight from the foot of the first lesson" {
  (width, height) = each((1280, 600), (1366, 650))
  tab = open_tab("/")
  tab.set_frame_rate(10)
  tab.resize(width, height)
  board = tab.bounding_box(css("#board"))
  target = each("Hint", court(1, 1))
  for _ in 0..(if target == "Hint" { 2 } else { 1 }) {
    scroll_the_notes(tab, 2000.0)
    expect not is_in_sight(tab, "aside", ".note", width, height)
    tab.click(target)
    expect tab.is_visible("Set those 4 flights")
      and tab.count(css(".advice")) == Int(target == "Hint")
    expect is_in_sight(tab, "aside", ".advice, .reckoning", width, height)
    expect tab.bounding_box(css("#board")) == board
  }
}
