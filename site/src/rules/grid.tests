test "a grid has a flight along every side of every court, and no others" (grid: Grid) {
  sides = Set.of(grid.courts().flat_map(court => court.lap()).map(walk => walk.flight))
  expect Set.of(grid.flights()) == sides
  expect grid.flights().size == 2 * grid.rows * grid.columns + grid.rows + grid.columns
}

test "a corner has two exits, an edge three and a crossing four" {
  grid = Grid { rows: 2, columns: 2 }
  expect grid.landings().map(landing => grid.exits(landing).size) == [2, 3, 2, 3, 4, 3, 2, 3, 2]
}

test "a court is beside each walk of its own lap" (grid: Grid) {
  for court in grid.courts() {
    expect court.lap().all(walk => grid.court_beside(walk) == court)
  }
}
