// Keeps the board still on the screen, as the notes below it come and go.
import page
import ./current
import ./game

// This has to match the narrow layout in style.css, and tests/screens.tests checks that it does.
// In no other layout can the notes change the page's height.
const narrow_screen = "(max-width: 56rem)"

// How far down the page the window reaches, in pixels.
var depth = 0.0

// When a page gets too short for where it's scrolled to, the browser scrolls it back. That's only
// welcome once the puzzle is solved, when it brings the finished stairs into sight.
pub live least_height = if game.is_solved { 0.0 } else { @depth }

task follow_the_window {
  restart on current.level

  @depth = 0.0
  await next_draw()
  loop {
    while not Window.matches_media(narrow_screen) { await Window.wait_for(["resize"]) }
    box = page.rect(".page") else panic("the page is drawn")

    // Some browsers let a finger pull the page past its foot, which mustn't make it longer.
    @depth = min(F64(Window.size().1) - box.y, box.height)
    await Window.wait_for(["scroll", "resize"])
  }
}
