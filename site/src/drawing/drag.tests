import ../rules/grid { Landing, east, south }

const three_by_three = Grid { rows: 3, columns: 3 }
const corner: Place = :landing(Landing { row: 0, column: 0 })

// The path is in courts, so (1.0, 0.0) is the second landing of the top row.
fn climbs_along(path: [(F64, F64)]) -> Set<Walk> {
  var drag = Drag(three_by_three, corner, point(path[0].0, path[0].1) * pitch), climbs = Set<Walk>()
  for (x, y) in path[1..] {
    for walk in drag.move_to(point(x, y) * pitch) { climbs.add(walk) }
  }

  climbs
}

test "a drag builds each flight that it follows, even in one long jump" {
  expect climbs_along([(0.0, 0.0), (2.0, 0.0), (2.0, 1.0), (1.0, 1.0)]) == Set.of([
    east(0, 0).forward(),
    east(0, 1).forward(),
    south(0, 2).forward(),
    east(1, 1).backward(),
  ])
}

test "a short swipe from the middle of a flight is enough" {
  expect climbs_along([(1.05, 1.5), (1.05, 1.2)]) == Set.of([south(1, 1).backward()])
}

test "overshooting a landing, or crossing a flight, builds nothing more" {
  expect climbs_along([(0.0, 0.0), (1.3, 0.0)]) == Set.of([east(0, 0).forward()])
  expect climbs_along([(0.0, 0.5), (3.0, 0.5)]).is_empty()
}

test "a drag from a court gathers those that it crosses, and not those that it grazes" {
  first = Court { row: 0, column: 0 }
  var drag = Drag(three_by_three, :court(first), point(0.5, 0.5) * pitch)
  for (x, y) in [(1.6, 1.4), (1.5, 9.0), (1.5, 1.5)] {
    expect drag.move_to(point(x, y) * pitch).is_empty()
  }

  expect drag.courts == [first, Court { row: 1, column: 1 }, Court { row: 2, column: 1 }]
}

test "a wobble is still a click" {
  var drag = Drag(three_by_three, :flight(east(0, 0)), point(56.0, 0.0))
  expect drag.move_to(point(70.0, 5.0)).is_empty() and not drag.has_moved
}
