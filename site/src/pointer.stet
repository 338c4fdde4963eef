// Turns clicks and drags on the board into moves in the game.
import browser
import page
import ./current
import ./drawing/camera { Camera }
import ./drawing/drag { Drag }
import ./drawing/point { Point, point }
import ./game
import ./rules/place { Place }

data Hold { pointer_id: Int, drag: Drag }

var hold: Hold? = none

// The browser sends a click at the end of a drag too, and some send a right click for a tap by two
// fingers. Neither may turn a flight.
var is_tap = true

// A new press takes over from any other.
pub fn press(place: Place, event: PointerEvent) {
  let_go()
  @is_tap = true
  if event.button != 0 { return }
  start = position_of(event) else return
  @hold = Hold { pointer_id: event.id, drag: Drag(current.plan.grid, place, start) }
}

// Hears every press on the page, after `press` has. Two fingers are for zooming, so a second one
// ends the drag, and none can start until a finger lands alone.
pub fn yield_to_a_pinch(event: PointerEvent) {
  if is_first_finger(event) { return }
  let_go()
  @is_tap = false
}

pub fn follow(event: PointerEvent) {
  var held = @hold else return
  if event.id != held.pointer_id or game.is_solved { return }

  // A release isn't always reported, as when a win removes the shape that held the pointer.
  if not is_pressed(event) {
    let_go()
    return
  }

  climbs = held.drag.move_to(position_of(event) else return)
  @is_tap = not held.drag.has_moved
  @hold = held
  if held.drag.courts.size > 1 { game.throw_lasso(held.drag.courts) }

  // The flight that solves the puzzle ends the drag, so that the rest of it can't spoil that.
  for walk in climbs {
    if not game.is_solved { game.extend_stroke(walk) }
  }
}

pub fn release(event: PointerEvent) {
  if @hold?.pointer_id == event.id { let_go() }
}

pub fn let_go() {
  @hold = none
  game.end_stroke()
}

// A screen reader's click comes without a press, and its count is 0.
pub fn click(place: Place, event: PointerEvent) {
  if event.click_count == 0 or @is_tap { game.activate(place) }
}

pub fn right_click(place: Place, event: PointerEvent) {
  let_go()
  if event.touch and not @is_tap { return }
  if place is :flight(flight) { game.turn(flight, -1) }
}

// A finger, or a pen's tip, counts as a button.
fn is_pressed(event: PointerEvent) -> Bool {
  moved = browser.event_of(event.handle)?.as<MouseEvent>() else panic("it's a pointer's event")
  moved.buttons != 0
}

// It landed while no other was down. A mouse always counts as one.
fn is_first_finger(event: PointerEvent) -> Bool {
  pressed =
    browser.event_of(event.handle)?.as<browser.PointerEvent>() else panic("it's a pointer's event")
  pressed.is_primary
}

fn position_of(event: PointerEvent) -> Point? {
  box = try page.rect("#board")
  frame = Camera { grid: current.plan.grid }.frame()
  frame.point_at(
    point(event.client_x - box.x, event.client_y - box.y),
    point(box.width, box.height),
  )
}
