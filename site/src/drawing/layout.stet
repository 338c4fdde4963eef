// Where each landing is drawn, which is how the picture gets away with an impossible building.
//
// Height is drawn as a shift toward the top left. A flight that runs east can hide the leftward
// part in its own length, so its rise shows only as a shift in y, and one that runs south shows its
// rise only in x. So each row of landings settles its own y, and each column its own x. Nothing has
// to add up round a court, and yet every flight meets both of its landings.
import ../rules/grid { Court, Flight, Grid, Landing, east, south }
import ../rules/stairs { Stairs }
import ./point { Point, point }

// The distance between landings when all is level.
pub const pitch = 112.0
pub const half_walkway = 15.0

// How far the courts' floors are below the landings.
pub const wall_height = 11.0

// No landing strays further than this from its place in the grid, so that a court always has room
// for its clue. A line of flights that would go further is drawn with gentler stairs.
pub const max_drift = 10.0

const full_rise = 10.0

// A finished building is shown with its heights multiplied by this.
pub const high_relief = 1.8

pub data Layout { grid: Grid, landings: List<Point> }

pub fn Layout.of(grid: Grid, stairs: Stairs) -> Layout {
  rows = List.filled_by(grid.rows + 1, row => {
    heights(stairs, List.filled_by(grid.columns, column => east(row, column)))
  })

  columns = List.filled_by(grid.columns + 1, column => {
    heights(stairs, List.filled_by(grid.rows, row => south(row, column)))
  })

  landings = grid.landings().map(landing => {
    Landing { row, column } = landing
    point(F64(column) * pitch - columns[column][row], F64(row) * pitch - rows[row][column])
  })

  Layout { grid, landings }
}

// The drawn heights of the landings along one straight line of flights, centered on zero.
fn heights(stairs: Stairs, flights: [Flight]) -> List<F64> {
  var levels: List<Int> = [0]
  for i, flight in flights { levels.push(levels[i] + stairs.rise(flight.forward())) }
  lowest = F64(levels.min() else panic("a line has a landing"))
  highest = F64(levels.max() else panic("a line has a landing"))
  rise = min(full_rise, 2.0 * max_drift / max(highest - lowest, 1.0))
  levels.map(level => (F64(level) - (lowest + highest) / 2.0) * rise)
}

// The center of a landing.
pub fn Layout.at(self, landing: Landing) -> Point {
  @landings[landing.row * (@grid.columns + 1) + landing.column]
}

pub fn Layout.middle(self, flight: Flight) -> Point {
  @at(flight.start()).toward(@at(flight.end()), 0.5)
}

// Clockwise from the north-west.
pub fn Layout.corners(self, court: Court) -> List<Point> {
  court.lap().map(walk => @at(walk.from()))
}

// The middle of as much of a court's floor as its north and west walls leave in sight. In a
// narrow court it moves back toward the true middle, to keep clear of the other two flights.
pub fn Layout.center(self, court: Court) -> Point {
  corners = @corners(court)
  middle = (corners[0] + corners[1] + corners[2] + corners[3]) * 0.25
  to_east = (corners[1].x + corners[2].x) / 2.0 - middle.x
  to_south = (corners[2].y + corners[3].y) / 2.0 - middle.y
  middle + point(shift_for_wall(to_east), shift_for_wall(to_south))
}

fn shift_for_wall(half_width: F64) -> F64 {
  (half_width - (pitch - wall_height) / 2.0).clamp(0.0, wall_height / 2.0)
}

// Part of the way to another layout of the same grid, or beyond it if `share` is more than 1.
pub fn Layout.toward(self, other: Layout, share: F64) -> Layout {
  landings = List.filled_by(@landings.size, i => @landings[i].toward(other.landings[i], share))
  Layout { grid: @grid, landings }
}

pub fn Layout.in_high_relief(self) -> Layout {
  Layout.of(@grid, Stairs {}).toward(self, high_relief)
}
