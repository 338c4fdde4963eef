// What happens once a puzzle is solved: the view swings round, and the monks set off.
import ./current
import ./drawing/procession { height_climbed, whole_flights }
import ./game
import ./motion { ease, keep_moving, prefers_stillness }
import ./rules/circuit { highest_circuit }
import ./rules/grid { Walk }

pub const flights_a_second = 0.55

pub var tilt = 0.0
pub var shows_plan = false
pub var is_resting = prefers_stillness()

// In flights, by the first monk.
pub var walked = 0.0

// This is empty until the puzzle is solved.
pub live circuit: List<Walk> = if game.is_solved {
  highest_circuit(current.plan.grid, game.stairs) else panic("every level has an endless stair")
} else {
  []
}

pub live is_on_show = game.is_solved and not @shows_plan
pub live has_monks = @tilt == 1.0 and not @circuit.is_empty()

live flights_walked = whole_flights(@walked)

pub live climbed = if @circuit.is_empty() {
  0
} else {
  height_climbed(game.stairs, @circuit, @flights_walked)
}

pub fn toggle_plan() { @shows_plan = not @shows_plan }
pub fn toggle_rest() { @is_resting = not @is_resting }

task face_a_new_level {
  restart on current.level

  @tilt = 0.0
}

task begin_again {
  restart on current.level, game.is_solved

  @walked = 0.0
  @shows_plan = false
}

task swing {
  restart on current.level, @is_on_show

  from = @tilt
  if @is_on_show {
    // The player gets a moment to see the last flight go in.
    await sleep(350ms)
    await ease(1400ms, share => @tilt = 1.0 - (1.0 - from) * (1.0 - share))
  } else if from > 0.0 {
    await ease(450ms, share => @tilt = from * (1.0 - share))
  }
}

task march {
  run while @has_monks and not @is_resting

  await keep_moving(seconds => @walked += seconds * flights_a_second)
}
