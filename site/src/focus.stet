// Many controls go away once they've done their job. Someone who plays by keys would then have
// no place on the page, so the board takes the focus.
import browser

pub fn hear_key(key: KeyEvent) { rescue_from(control_of(key.handle) else return) }

// A click that came from a key or a screen reader has a count of 0. A pointer's is left alone,
// since moving the focus could scroll the page.
pub fn hear_click(click: PointerEvent) {
  if click.click_count == 0 { rescue_from(control_of(click.handle) else return) }
}

fn control_of(event: EventHandle) -> Element? { browser.event_of(event)?.target?.as<Element>() }

action rescue_from(control: Element) {
  overlap if running

  await next_draw()
  if not control.is_connected and Window.find(":focus", "id").is_empty() { Window.focus("board") }
}
