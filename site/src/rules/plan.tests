// Sets a lone court's flights, going clockwise from its north-west corner.
fn lap_of(slopes: [Slope]) -> Stairs {
  var stairs = Stairs {}
  for i, slope in slopes { stairs.set(Court { row: 0, column: 0 }.lap()[i], slope) }
  stairs
}

test "a clue counts a clockwise lap" {
  expect Plan([[4]]).is_solved_by(lap_of([:up, :up, :up, :up]))
  expect not Plan([[4]]).is_solved_by(lap_of([:down, :down, :down, :down]))
  expect Plan([[-1]]).is_solved_by(lap_of([:down, :level, :up, :down]))
}

test "an open flight doesn't pass for a level one" {
  expect not Plan([[3]]).is_solved_by(lap_of([:up, :up, :up]))
  expect Plan([[3]]).is_solved_by(lap_of([:up, :up, :up, :level]))
}

test "every flight descends from a peak, and climbs from a pit" {
  stairs = lap_of([:down, :level, :level, :up])
  expect Plan([[0]], marks: [(0, 0, :peak)]).is_solved_by(stairs)
  expect not Plan([[0]], marks: [(0, 0, :pit)]).is_solved_by(stairs)

  // One of this landing's flights climbs, but the other is level.
  expect not Plan([[0]], marks: [(0, 1, :pit)]).is_solved_by(stairs)
}
