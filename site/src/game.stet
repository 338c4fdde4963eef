// The puzzle that's being played, and every way to change its stairs.
import extra/undo
import ./rules/deduction { Move, forced_by_mark, play }
import ./rules/grid { Flight, Landing }
import ./rules/levels { Level }
import ./rules/stairs { Slope, Stairs }

pub var level = Level { wing: :lesson, number: 3 }
pub var stairs = Stairs {}

var history = undo.History<Stairs>.new()

pub live puzzle = @level.puzzle()
pub live plan = @puzzle.plan
pub live is_solved = @plan.is_solved_by(@stairs)
pub live can_undo = @history.can_undo()
pub live can_redo = @history.can_redo()

const slopes_in_turn: List<Slope?> = [none, some(:up), some(:down), some(:level)]

// Moves a flight on to its next slope, or back to the one before if `turns` is -1.
pub fn turn(flight: Flight, turns: Int) {
  now = slopes_in_turn.find(@stairs.slope(flight.forward())) else panic("every slope is listed")
  set(flight, slopes_in_turn[(now + turns).floor_mod(slopes_in_turn.size)])
}

pub fn set(flight: Flight, slope: Slope?) {
  var next = copy @stairs
  if slope is some(chosen) { next.set(flight.forward(), chosen) } else { next.clear(flight) }
  change_to(next)
}

// Sets all of a marked landing's flights, including any that were set the wrong way.
pub fn obey_mark(landing: Landing) { make(forced_by_mark(@plan, Stairs {}, landing) else return) }

pub fn make(move: Move) {
  var next = copy @stairs
  play(edit next, move)
  change_to(next)
}

pub fn start_over() { change_to(Stairs {}) }
pub fn go_back() { @history.undo(edit @stairs) }
pub fn go_forward() { @history.redo(edit @stairs) }

fn change_to(next: Stairs) {
  if next == @stairs { return }
  @history.record(@stairs)
  @stairs = next
}
