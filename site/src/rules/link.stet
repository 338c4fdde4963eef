// A board as part of a link. Its code is the level's number, and then one letter for each flight in
// reading order, as in "?puzzle=lesson-4&b=4baamaaa".
import ./board { Board }
import ./grid { Flight, Grid }
import ./levels { Level }
import ./plan { Plan, is_answer }
import ./stairs { Slope }

type Digit = Int where 0 <= it < 4

table digit(slope: Slope?) -> Digit {
  none         => 0
  some(:up)    => 1
  some(:down)  => 2
  some(:level) => 3
}

table slope_of(digit: Digit) -> Slope? {
  0 => none
  1 => :up
  2 => :down
  3 => :level
}

// From a to p. It stands for a flight's slope and its jotting, even if that's hidden.
fn letter(board: Board, flight: Flight) -> u8 {
  'a' + u8(digit(board.stairs.slopes.get(flight)) + 4 * digit(board.ruled_out.slopes.get(flight)))
}

// Each letter is settled by its own flight of this board, so it can't tell of anything else.
spec fn spells(letters: [u8], grid: Grid, board: Board) -> Bool {
  letters.size == grid.flights().size
    and every i, flight in grid.flights() { letters[i] == letter(board, flight) }
}

spec fn is_alike(a: Board, b: Board, flight: Flight) -> Bool {
  a.stairs.slopes.get(flight) == b.stairs.slopes.get(flight)
    and a.ruled_out.slopes.get(flight) == b.ruled_out.slopes.get(flight)
}

// It has just the original's flights and jottings, and none that's off the grid.
spec fn is_copy(brought: Board, original: Board, grid: Grid) -> Bool {
  every flight: Flight {
    if grid.has_flight(flight) {
      is_alike(brought, original, flight)
    } else {
      brought.stairs.is_open(flight) and brought.ruled_out.is_open(flight)
    }
  }
}

fn write_letters(grid: Grid, board: Board) -> Text {
  claim spells(result, grid, board)

  var letters = ""
  for flight in grid.flights() { letters.push(letter(board, flight)) }
  letters
}

// Unlike in a save, one letter that means nothing loses the whole board.
fn read_letters(grid: Grid, letters: [u8]) -> Board? {
  claim every written: Board {
    if spells(letters, grid, written) { result is some(found) and is_copy(found, written, grid) }
  }

  claim result is none or letters.size == grid.flights().size

  flights = grid.flights()
  if letters.size != flights.size or not letters.all(byte => byte is 'a'..='p') { return none }
  var board = Board {}
  for i, flight in flights {
    invariant every other: Flight {
      flights[..i].has(other) or (board.stairs.is_open(other) and board.ruled_out.is_open(other))
    }

    invariant every written: Board {
      if spells(letters, grid, written) {
        every done in flights[..i] { is_alike(board, written, done) }
      }
    }

    value = Int(letters[i] - 'a')
    if slope_of(value % 4) is some(slope) { board.stairs.set(flight.forward(), slope) }
    if slope_of(value / 4) is some(slope) { board.ruled_out.set(flight.forward(), slope) }
  }

  board
}

// The number tells apart the puzzles that are the same size.
fn write_code(level: Level, grid: Grid, board: Board) -> Text {
  "{level.number}{write_letters(grid, board)}"
}

// What follows the page's own address. A solved board is left out, so as not to spoil the puzzle.
pub fn link_to(level: Level, plan: Plan, board: Board) -> Text {
  claim if board.is_empty() or is_answer(plan, board.stairs) {
    result == "?puzzle={level.id()}"
  } else {
    result == "?puzzle={level.id()}&b={write_code(level, plan.grid, board)}"
  }

  claim result.size <= "?puzzle={level.id()}".size + 200
  claim result[result.size - 1] is 'a'..='z' | '0'..='9'

  plain = "?puzzle={level.id()}"
  if board.is_empty() or plan.is_solved_by(board.stairs) { return plain }
  "{plain}&b={write_code(level, plan.grid, board)}"
}

// No link is copied with the answer in it, so one that has it isn't read either.
pub fn read_code(level: Level, plan: Plan, code: Str) -> Board? {
  board = try read_letters(plan.grid, try code.strip_prefix("{level.number}"))
  if plan.is_solved_by(board.stairs) { none } else { board }
}

pub proof fn brings_the_same_board(level: Level, plan: Plan, board: Board) {
  require not is_answer(plan, board.stairs)
  claim read_code(level, plan, write_code(level, plan.grid, board)) is some(brought)
    and is_copy(brought, board, plan.grid)
}

pub proof fn cut_short_brings_nothing(level: Level, plan: Plan, board: Board, cut: Str) {
  require cut.size < write_code(level, plan.grid, board).size
  claim read_code(level, plan, cut) is none
}

// Two boards that look the same give the same link, whatever the clues and the answer are, and in
// whatever order they were played.
pub proof fn tells_only_of_the_board(
  level: Level,
  plan: Plan,
  board: Board,
  other_plan: Plan,
  other: Board,
) {
  require plan.grid == other_plan.grid and board.is_empty() == other.is_empty()
  require not is_answer(plan, board.stairs) and not is_answer(other_plan, other.stairs)
  require every flight in plan.grid.flights() { is_alike(board, other, flight) }
  claim link_to(level, plan, board) == link_to(level, other_plan, other)
}
