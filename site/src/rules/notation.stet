// Stairs as text, for saving: one letter for each flight, in reading order.
import ./grid { Grid }
import ./stairs { Slope, Stairs }

table letter(slope: Slope?) -> Str {
  some(:up)    => "u"
  some(:down)  => "d"
  some(:level) => "l"
  none         => "."
}

pub fn write_stairs(grid: Grid, stairs: Stairs) -> Text {
  grid.flights().map(flight => letter(stairs.slope(flight.forward()))).join("")
}

// Text of the wrong length was written for some other grid, so it gives no flights at all.
pub fn read_stairs(grid: Grid, text: Str) -> Stairs {
  var stairs = Stairs {}
  flights = grid.flights()
  if text.size != flights.size { return stairs }
  for i, flight in flights {
    slope = Slope.all.first_where(slope => letter(slope)[0] == text[i]) else continue
    stairs.set(flight.forward(), slope)
  }

  stairs
}

test "stairs read back as they were written" (grid: Grid, slopes: [Slope?]) {
  var stairs = Stairs {}
  for i, flight in grid.flights() {
    if slopes.get(i) is some(some(slope)) { stairs.set(flight.forward(), slope) }
  }

  expect read_stairs(grid, write_stairs(grid, stairs)) == stairs
}

test "damaged text leaves flights open" {
  grid = Grid { rows: 1, columns: 1 }
  for (damaged, kept) in [("ud", "...."), ("udlud", "...."), ("u?él", "...."), ("uéd", "u..d")] {
    expect write_stairs(grid, read_stairs(grid, damaged)) == kept
  }
}
