// The board that's being played, and every way to change it.
import extra/undo
import ./current
import ./rules/board { Board }
import ./rules/deduction { obey_mark, tally }
import ./rules/grid { Court, Flight, Landing, Walk }
import ./rules/lasso { Lasso }
import ./rules/levels { Level }
import ./rules/place { Place }
import ./rules/stairs { Slope }
import ./rules/status { tension_of }
import ./rules/verdict { verdict_of }
import ./saves

pub var board = current.opening_board()
pub live stairs = @board.stairs
pub var lasso = Lasso()
pub var is_pencil_on = false

var history = fresh_history()

// A stroke is the flights of one drag, which are undone together. This is true after its first.
var is_mid_stroke = false

pub live is_solved = current.plan.is_solved_by(@stairs)
pub live can_undo = @history.can_undo()
pub live can_redo = @history.can_redo()

pub live sums = tally(current.plan, @stairs, @lasso)
pub live tension = tension_of(current.plan, @stairs, @lasso)
pub live verdict = verdict_of(current.plan, @board, @lasso)
pub live offered = @verdict.offered()
pub live settled = @verdict.settled()

const slopes_in_turn: List<Slope?> = [none, some(:up), some(:down), some(:level)]

pub fn toggle_pencil() { @is_pencil_on = not @is_pencil_on }

// What a click does.
pub fn activate(place: Place) {
  match place {
    :flight(flight) => turn(flight, 1)
    :landing(landing) => obey(landing)
    :court(court) => toggle(court)
  }
}

// Moves a flight or its jotting on to the next slope, or back to the one before if `turns` is -1.
pub fn turn(flight: Flight, turns: Int) {
  walk = flight.forward()
  slope = if @is_pencil_on { @board.jotting(walk) } else { @stairs.slope(walk) }
  now = slopes_in_turn.find(slope) else panic("every slope is listed")
  set_or_jot(flight, slopes_in_turn[(now + turns).floor_mod(slopes_in_turn.size)])
}

pub fn set_or_jot(flight: Flight, slope: Slope?) {
  if @is_pencil_on { jot(flight, slope) } else { set(flight, slope) }
}

pub fn jot(flight: Flight, slope: Slope?) {
  var next = copy @board
  next.jot(flight.forward(), slope)
  change_to(next)
}

pub fn set(flight: Flight, slope: Slope?) {
  var next = copy @board
  if slope is some(chosen) {
    next.stairs.set(flight.forward(), chosen)
  } else {
    next.stairs.clear(flight)
  }

  change_to(next)
}

// What a drag along just this flight does.
pub fn drag_along(walk: Walk) { change_to(dragged_along(walk)) }

fn dragged_along(walk: Walk) -> Board {
  var next = copy @board
  if not @is_pencil_on {
    next.stairs.set(walk, :up)
  } else if next.jotting(walk) is none {
    next.jot(walk, :down)
  }

  next
}

pub fn extend_stroke(walk: Walk) { change_to(dragged_along(walk), is_in_a_stroke: true) }
pub fn end_stroke() { @is_mid_stroke = false }

fn obey(landing: Landing) {
  var next = copy @board
  obey_mark(current.plan, edit next.stairs, landing)
  change_to(next)
}

fn toggle(court: Court) {
  if @lasso.has(court) { @lasso.remove(court) } else { @lasso.add(court) }
}

pub fn throw_lasso(courts: [Court]) { @lasso = Lasso.of(courts) }
pub fn drop_lasso() { @lasso = Lasso() }

// Sets the flights that the rope offers. It has nothing more to say after that, so it's dropped.
pub fn pull_lasso() {
  var next = copy @board
  next.stairs.set_all(@offered)
  if next == @board { return }
  change_to(next)
  drop_lasso()
}

pub fn start_over() {
  if @board.is_empty() { return }
  drop_lasso()
  change_to(Board {})
}

pub fn go_back() {
  end_stroke()
  if @history.undo(edit @board) { save() }
}

pub fn go_forward() {
  if @history.redo(edit @board) { save() }
}

fn change_to(next: Board, is_in_a_stroke: Bool = false) {
  if next == @board { return }
  if not (is_in_a_stroke and @is_mid_stroke) { @history.record(@board) }
  @is_mid_stroke = is_in_a_stroke
  @board = next
  save()
}

fn save() { current.save(@board, @is_solved) }

pub fn open(chosen: Level) {
  current.choose(chosen)
  show(chosen)
}

// Progress has come from another tab, or has come back after a crash.
task catch_up {
  restart on saves.arrivals

  show(current.level_to_resume())
}

// If the board comes from anywhere else, Undo starts afresh, so it can't erase another tab's work.
fn show(level: Level) {
  if level != current.level {
    drop_lasso()
    @is_pencil_on = false
    current.switch_to(level)
  } else if current.is_up_to_date(@board) {
    return
  }

  end_stroke()
  @history = fresh_history()
  @board = current.opening_board()
}

fn fresh_history() -> undo.History<Board> {
  var fresh = undo.History<Board>.new()
  if current.board_at_stake is some(own) { fresh.record(own) }
  fresh
}
