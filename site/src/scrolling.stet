// Keeps the board still on a page that scrolls. When a page gets shorter than where it's scrolled
// to, the browser scrolls it back, so the page has to keep the height that's in use.
import page
import ./game

// As in style.css. On any wider screen, the notes can't change the page's height.
const narrow_screen = "(max-width: 56rem)"

// How far down the page the window reaches, in pixels.
var depth = 0.0

// Once a puzzle is solved the page may shrink, which brings the finished stairs into sight.
pub live least_height = if game.is_solved { 0.0 } else { @depth }

task follow_the_window {
  restart on game.level

  @depth = 0.0
  await next_draw()
  loop {
    while not Window.matches_media(narrow_screen) { await Window.wait_for(["resize"]) }
    box = page.rect(".page") else panic("the page is drawn")

    // Some browsers let a finger pull the page past its foot, which mustn't make it longer.
    @depth = min(F64(Window.size().1) - box.y, box.height)
    await Window.wait_for(["scroll", "resize"])
  }
}
