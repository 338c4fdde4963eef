// Many controls go away once they've done their job. Someone who plays by keys would then have
// no place on the page, so the board takes the focus.
import browser

pub fn hear_key(key: KeyEvent) { rescue_from(control_of(key.handle) else return) }

// A click that came from a key or a screen reader has a count of 0. A pointer's is left alone,
// since moving the focus could scroll the page.
pub fn hear_click(click: PointerEvent) {
  if click.click_count == 0 { rescue_from(control_of(click.handle) else return) }
}

// A press beside the board's places focuses the board, which passes that on to its cursor. The
// cursor may be out of sight, and only a player who uses keys wants the page scrolled to it.
pub fn pass_on_from_a_press() {
  cursor = document.query_selector("#board:not(:focus-visible) [tabindex='0']") else return
  cursor.as<SVGElement>()?.focus(prevent_scroll: true)
}

fn control_of(event: EventHandle) -> Element? { browser.event_of(event)?.target?.as<Element>() }

action rescue_from(control: Element) {
  overlap if running

  await next_draw()
  if not control.is_connected and Window.find(":focus", "id").is_empty() { Window.focus("board") }
}
