import ../rules/stairs { Slope }
import ./masonry { Span }

fn stairs_of(grid: Grid, slopes: [Slope]) -> Stairs {
  var stairs = Stairs {}
  for i, flight in grid.flights() {
    if not slopes.is_empty() { stairs.set(flight.forward(), slopes[i % slopes.size]) }
  }

  stairs
}

test "every flight is drawn at its own slope, however impossible the whole" (
  grid: Grid,
  slopes: [Slope],
) {
  stairs = stairs_of(grid, slopes)
  layout = Layout.of(grid, stairs)
  for flight in grid.flights() {
    drawn = Span.of(layout, flight).rise()
    match stairs.slope(flight.forward()) else :level {
      :up => expect drawn >= full_rise / 5.0
      :down => expect drawn <= -full_rise / 5.0
      :level => expect drawn == 0.0
    }
  }
}

test "no landing strays far from its place" (grid: Grid, slopes: [Slope]) {
  layout = Layout.of(grid, stairs_of(grid, slopes))
  for landing in grid.landings() {
    drift = layout.at(landing) - point(F64(landing.column), F64(landing.row)) * pitch
    expect max(drift.x.abs(), drift.y.abs()) <= max_drift + 0.001
  }
}
