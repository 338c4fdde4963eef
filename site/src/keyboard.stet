// Playing without a pointer. One place on the board has the cursor, and the keys act on that.
import ./current
import ./game
import ./rules/grid { Walk }
import ./rules/place { Direction, Place }

// Returns where the cursor goes, or none if the key isn't one of the board's.
pub fn press(cursor: Place, key: KeyEvent) -> Place? {
  if key.ctrl or key.meta or key.alt { return none }
  if direction_of(key.key) is some(direction) {
    next = cursor.neighbor(current.plan.grid, direction)
    return (if key.shift { sweep(cursor, direction) } else { next }) else cursor
  }

  match (key.key, cursor) {
    // A key that's held may have been meant for a button, which has since passed the focus here.
    ("Enter" | " ", _) => if not key.repeat { game.activate(cursor) }
    ("0" | "=", :flight(flight)) => game.set_or_jot(flight, :level)
    ("Backspace" | "Delete", :flight(flight)) => game.set_or_jot(flight, none)
    else => return none
  }

  cursor
}

// Shift and an arrow do what a short drag would. Returns where that ends, if it's somewhere new.
fn sweep(cursor: Place, direction: Direction) -> Place? {
  if cursor is :flight(flight) {
    if flight.axis == direction.axis {
      game.drag_along(Walk { flight, is_forward: direction.is_forward })
    }

    return none
  }

  crossed = try cursor.neighbor(current.plan.grid, direction)
  beyond = try crossed.neighbor(current.plan.grid, direction)
  match (cursor, beyond) {
    (:court(from), :court(to)) => game.throw_lasso(game.lasso.courts + [from, to])
    else => _ = sweep(crossed, direction)
  }

  beyond
}

table direction_of(key: Str) -> Direction? {
  "ArrowUp"    => :north
  "ArrowRight" => :east
  "ArrowDown"  => :south
  "ArrowLeft"  => :west
  else         => none
}
