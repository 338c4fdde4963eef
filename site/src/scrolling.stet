// Keeps the board still as the notes come and go, and brings new notes into sight beside it.
import browser
import page
import ./current
import ./game
import ./hints

// This has to match the narrow layout in style.css, and tests/screens.tests checks that it does.
// In no other layout can the notes change the page's height.
const narrow_screen = "(max-width: 56rem)"

// How far down the page the window reaches, in pixels.
var depth = 0.0

// When a page gets too short for where it's scrolled to, the browser scrolls it back. That's only
// welcome once the puzzle is solved, when it brings the finished stairs into sight.
pub live least_height = if game.is_solved { 0.0 } else { @depth }

task follow_the_window {
  restart on current.level

  @depth = 0.0
  await next_draw()
  loop {
    while not Window.matches_media(narrow_screen) { await Window.wait_for(["resize"]) }
    box = page.rect(".page") else panic("the page is drawn")

    // Some browsers let a finger pull the page past its foot, which mustn't make it longer.
    @depth = min(F64(Window.size().1) - box.y, box.height)
    await Window.wait_for(["scroll", "resize"])
  }
}

// What matters most comes last, so that it's in sight even if there's no room for the rest.
const parts_of_a_lasso: List<Text> = [".reckoning", ".reckoning .primary", ".reckoning dl"]

const parts_of_a_hint: List<Text> = [
  ".reckoning",
  ".advice",
  ".reckoning .primary",
  ".advice .primary",
  ".reckoning dl",
  ".advice p",
]

var hints_shown = 0

task show_what_is_new {
  restart on game.lasso, hints.given_so_far

  is_hint = @hints_shown != hints.given_so_far
  @hints_shown = hints.given_so_far
  await next_draw()
  for selector in if is_hint { parts_of_a_hint } else { parts_of_a_lasso } {
    if document.query_selector(selector) is some(part) { bring_into_sight(part) }
  }
}

// It scrolls the notes as little as it can. `scroll_into_view` would scroll the page too.
fn bring_into_sight(part: Element) {
  notes = part.closest("aside") else panic("it's one of the notes")
  (box, frame) = (part.get_bounding_client_rect(), notes.get_bounding_client_rect())
  overhang = max(box.bottom - frame.bottom, 0.0)
  notes.scroll_by(top: min(overhang.ceil(), (box.top - frame.top).floor()))
}
