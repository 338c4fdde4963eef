import ./grid { Court }
import ./plan { Plan }
import ./puzzle { Puzzle }

fn circuit_of(plan: Plan) -> List<Walk>? {
  puzzle = Puzzle.solve(plan) else panic("the test's plan has one answer")
  highest_circuit(plan.grid, puzzle.answer)
}

test "the monks go clockwise round a gain, and counterclockwise round a loss" {
  lap = Court { row: 0, column: 0 }.lap()
  expect circuit_of(Plan([[4]])) == lap.map(walk => walk)
  expect circuit_of(Plan([[-4]])) == lap.reversed().map(walk => walk.reversed())
}

test "the monks take the loop that gains most" { expect circuit_of(Plan([[3, 3]]))?.size == 6 }

test "a building that could stand has no endless stair" {
  expect circuit_of(Plan([[0]], marks: [(0, 0, :peak), (1, 1, :peak)])) is none
}

test "a loop isn't endless if one of its flights hasn't been built" {
  lap = Court { row: 0, column: 0 }.lap()
  var stairs = Stairs {}
  for walk in lap[1..] { stairs.set(walk, :up) }
  expect not is_endless(stairs, lap)
  stairs.set(lap[0], :level)
  expect is_endless(stairs, lap)
}
