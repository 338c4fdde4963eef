test "a court is open while it can still be met, and broken as soon as it can't" {
  court = Court { row: 0, column: 0 }
  [north, east, south, west] = court.lap()
  var stairs = Stairs {}
  stairs.set(north, :up)
  stairs.set(east, :up)
  expect court_status(Plan([[2]]), stairs, court) == :open
  expect court_status(Plan([[-1]]), stairs, court) == :broken
  stairs.set(south, :level)
  stairs.set(west, :level)
  expect court_status(Plan([[2]]), stairs, court) == :met
  expect court_status(Plan([[3]]), stairs, court) == :broken
}

test "a mark is broken by one flight that goes the wrong way, or is level" {
  plan = Plan([[0]], marks: [(0, 0, :pit)])
  corner = Landing { row: 0, column: 0 }
  exits = plan.grid.exits(corner)
  var stairs = Stairs {}
  stairs.set(exits[0], :up)
  expect mark_status(plan, stairs, corner) == :open
  stairs.set(exits[1], :up)
  expect mark_status(plan, stairs, corner) == :met
  stairs.set(exits[1], :level)
  expect mark_status(plan, stairs, corner) == :broken
}
