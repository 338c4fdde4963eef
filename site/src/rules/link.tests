import random
import ./grid { east, south }
import ./levels { every_level }
import ./stairs { Stairs }

fn level_named(id: Str) -> Level { Level.from_id(id) else panic("it's in the book") }

fn code_in(link: Str) -> Text { link.cut_text("&b=").1 else panic("it has a board") }

fn random_board(grid: Grid, seed: Int) -> Board {
  var rng = random.new(seed), board = Board {}
  for flight in grid.flights() {
    if rng.chance(0.75) { board.stairs.set(flight.forward(), Slope.all[rng.below(3)]) }
    if rng.chance(0.75) {
      board.ruled_out.set(flight.forward(), Slope.all[rng.below(3)])
    }
  }

  board
}

// People's chats hold links like these. Writing and reading could change together, and still pass
// every round trip.
test "a link that has been sent keeps its meaning" {
  level = level_named("lesson-4")
  var board = Board {}
  board.stairs.set(east(0, 0).forward(), :up)
  board.stairs.set(south(0, 0).forward(), :down)
  board.ruled_out.set(east(0, 1).forward(), :up)
  board.ruled_out.set(south(0, 1).forward(), :level)
  board.stairs.set(east(1, 1).forward(), :level)
  board.ruled_out.set(east(1, 1).forward(), :down)
  expect link_to(level, level.puzzle().plan, board) == "?puzzle=lesson-4&b=4bcemaal"
  expect read_code(level, level.puzzle().plan, "4bcemaal") == board
}

test "a board reads back on its own level and on no other, and never if it's cut short" {
  set_time_limit(120s)
  levels = every_level()
  plans = levels.map(level => level.puzzle().plan)
  for i, level in levels {
    board = random_board(plans[i].grid, i)
    code = code_in(link_to(level, plans[i], board))
    expect read_code(level, plans[i], code) == board
    for j, other in levels { expect j == i or read_code(other, plans[j], code) is none }
    for size in 0..code.size { expect read_code(level, plans[i], code[..size]) is none }
  }
}

test "a code with a letter too many, or one that means nothing, gives no board" {
  level = level_named("lesson-1")
  plan = level.puzzle().plan
  expect read_code(level, plan, "1paaa") is not none
  for code in ["1paaaa", "1qaaa", "1`aaa", "1Paaa", "1péa", "1paa.", "paaa", "01paaa", "1paaa "] {
    expect read_code(level, plan, code) is none
  }
}

test "an empty board gives the plain link, and so does a solved one, whatever it hides" {
  level = level_named("lesson-1")
  puzzle = level.puzzle()
  for board in [
    Board {},
    Board { stairs: puzzle.answer },
    Board { stairs: puzzle.answer, ruled_out: puzzle.answer },
  ] {
    expect link_to(level, puzzle.plan, board) == "?puzzle=lesson-1"
  }

  expect write_code(level, puzzle.plan.grid, Board { stairs: puzzle.answer }) == "1bcbc"
  expect read_code(level, puzzle.plan, "1bcbc") is none
  expect read_code(level, puzzle.plan, "1bcbb") is not none
}
