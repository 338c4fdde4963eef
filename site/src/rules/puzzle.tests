import ./grid { Court, Grid, east, south }
import ./plan { Clue }
import ./stairs { Slope }

fn two_threes() -> Puzzle { Puzzle.solve(Plan([[3, 3]])) else panic("it has one answer") }

test "two threes climb all round, with a level flight between them" {
  puzzle = two_threes()
  expect puzzle.lasso_sizes == [2, 1]
  expect puzzle.answer.slope(south(0, 1).forward()) == :level
  expect puzzle.answer.slope(east(1, 0).backward()) == :up
}

test "a plan with several answers, or with none, isn't a puzzle" {
  expect Puzzle.solve(Plan([[3]])) is none
  expect Puzzle.solve(Plan([[4, 4]])) is none
  expect Puzzle.solve(Plan([[4]], marks: [(0, 0, :peak)])) is none
}

test "the solver accepts every pair of clues that has one answer" {
  grid = Grid { rows: 1, columns: 2 }
  var answers = Map<List<Int>, Int>()
  for code in 0..3.pow(7) {
    var stairs = Stairs {}
    for i, flight in grid.flights() { stairs.set(flight.forward(), Slope.all[code / 3.pow(i) % 3]) }
    answers.get_or_insert(grid.courts().map(court => stairs.gain_round(court)), 0) += 1
  }

  for clues, count in answers {
    plan = Plan([clues.map(clue => Clue(clue))])
    expect (Puzzle.solve(plan) is not none) == (count == 1)
  }
}

test "a hint is the smallest lasso that works just now" {
  puzzle = two_threes()
  var stairs = Stairs {}
  expect puzzle.hint(Board { stairs }) is some(:deduction(Deduction { reason: :lasso(both), .. }))
    and both.courts.size == 2
  stairs.set(south(0, 1).forward(), :level)
  expect puzzle.hint(Board { stairs }) is some(:deduction(Deduction { reason: :lasso(one), .. }))
    and one.courts == [Court { row: 0, column: 0 }]
}

test "a hint points out a mistake, even one that breaks no clue yet" {
  var stairs = Stairs {}
  stairs.set(south(0, 1).forward(), :up)
  expect two_threes().hint(Board { stairs }) == :mistake(south(0, 1))
}

test "a finished puzzle has no hint" {
  expect two_threes().hint(Board { stairs: two_threes().answer }) is none
}

test "a jotting is blamed just when it shows and rules out its flight's answer" {
  puzzle = two_threes()
  for flight, right in puzzle.answer.slopes {
    for slope in Slope.all {
      var board = Board {}
      board.jot(flight.forward(), slope)
      expect puzzle.hint(board)
        == if slope == right { some(Hint.wrong_jotting(flight)) } else { puzzle.hint(Board {}) }
      board.stairs.set(flight.forward(), right)
      expect puzzle.hint(board) == puzzle.hint(Board { stairs: board.stairs })
    }
  }
}
