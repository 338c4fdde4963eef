import ./grid { Court, east, south }

const west_court = Court { row: 0, column: 0 }
const east_court = Court { row: 0, column: 1 }

test "two threes force their rim, though neither forces anything alone" {
  plan = Plan([[3, 3]])
  expect forced_by_lasso(plan, Stairs {}, Lasso.of([west_court])) is none
  both = Lasso.of([west_court, east_court])
  expect forced_by_lasso(plan, Stairs {}, both) == Move { walks: both.rim(), slope: :up }
}

test "a tally counts the flights that are set in the direction of the rim" {
  var stairs = Stairs {}
  stairs.set(east(0, 0).forward(), :up)
  stairs.set(east(1, 1).forward(), :down)
  stairs.set(south(0, 1).forward(), :up)
  sums = tally(Plan([[3, -4]]), stairs, Lasso.of([west_court, east_court]))
  expect (sums.total, sums.gained, sums.open.size, sums.missing()) == (-1, 2, 4, -3)
}

test "a lasso is hopeless once its open flights can't make up the difference" {
  var stairs = Stairs {}
  stairs.set(east(0, 0).forward(), :level)
  expect not tally(Plan([[3]]), stairs, Lasso.of([west_court])).is_hopeless()
  stairs.set(south(0, 1).forward(), :level)
  expect tally(Plan([[3]]), stairs, Lasso.of([west_court])).is_hopeless()
}

test "a mark forces only the flights that are still open" {
  plan = Plan([[0]], marks: [(0, 0, :peak)])
  corner = Landing { row: 0, column: 0 }
  var stairs = Stairs {}
  stairs.set(east(0, 0).forward(), :down)
  move = forced_by_mark(plan, stairs, corner) else panic("one flight is open")
  expect move == Move { walks: [south(0, 0).forward()], slope: :down }
  play(edit stairs, move)
  expect forced_by_mark(plan, stairs, corner) is none
}

// The proofs show that nothing is forced wrongly. This shows that nothing forced is overlooked.
test "a slope is forced just when the first open flight has one choice" {
  for open_flights in 1..=6 {
    for missing in -8..=8 {
      choices = Slope.all.filter(slope => (missing - slope.rise).abs() <= open_flights - 1)
      expect only_slope(missing, open_flights) == if choices is [only] { some(only) } else { none }
    }
  }
}
