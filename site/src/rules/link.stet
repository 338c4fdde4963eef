// A board as part of a link. Its code is the level's number, and then one letter for each flight in
// reading order, as in "?puzzle=lesson-4&b=4baamaaa".
import ./board { Board }
import ./grid { Flight, Grid }
import ./levels { Level }
import ./plan { Plan, is_answer }
import ./stairs { Slope }

type Digit = Int where 0 <= it < 4

table digit(slope: Slope?) -> Digit {
  none         => 0
  some(:up)    => 1
  some(:down)  => 2
  some(:level) => 3
}

table slope_of(digit: Digit) -> Slope? {
  0 => none
  1 => :up
  2 => :down
  3 => :level
}

// From a to p. It stands for a flight's slope and its jotting, even if that's hidden.
fn letter(board: Board, flight: Flight) -> u8 {
  'a' + u8(digit(board.stairs.slopes.get(flight)) + 4 * digit(board.ruled_out.slopes.get(flight)))
}

fn write_letters(grid: Grid, board: Board) -> Text {
  var letters = ""
  for flight in grid.flights() { letters.push(letter(board, flight)) }
  letters
}

// Unlike a save, a link that's damaged anywhere gives no board at all.
fn read_letters(grid: Grid, letters: [u8]) -> Board? {
  flights = grid.flights()
  if letters.size != flights.size or not letters.all(byte => byte is 'a'..='p') { return none }
  var board = Board {}
  for i, flight in flights {
    value = Int(letters[i] - 'a')
    if slope_of(value % 4) is some(slope) { board.stairs.set(flight.forward(), slope) }
    if slope_of(value / 4) is some(slope) { board.ruled_out.set(flight.forward(), slope) }
  }

  board
}

// The number tells apart the puzzles that are the same size.
fn write_code(level: Level, grid: Grid, board: Board) -> Text {
  "{level.number}{write_letters(grid, board)}"
}

// What follows the page's own address. A solved board is left out, so as not to spoil the puzzle.
pub fn link_to(level: Level, plan: Plan, board: Board) -> Text {
  plain = "?puzzle={level.id()}"
  if board.is_empty() or plan.is_solved_by(board.stairs) { return plain }
  "{plain}&b={write_code(level, plan.grid, board)}"
}

// No link is copied with the answer in it, so one that has it isn't read either.
pub fn read_code(level: Level, plan: Plan, code: Str) -> Board? {
  board = try read_letters(plan.grid, try code.strip_prefix("{level.number}"))
  if plan.is_solved_by(board.stairs) { none } else { board }
}
