// The things on the board that can be pointed at.
import ./grid { Axis, Court, Flight, Grid, Landing, east, south }

pub type Place = landing(Landing) | flight(Flight) | court(Court)

// Places lie on a lattice that's twice as fine as the grid. A landing has an even row and column,
// a court has an odd row and column, and a flight has one of each.
fn place_at(row: Int, column: Int) -> Place {
  match (row % 2, column % 2) {
    (0, 0) => :landing(Landing { row: row / 2, column: column / 2 })
    (0, _) => :flight(east(row / 2, column / 2))
    (_, 0) => :flight(south(row / 2, column / 2))
    else => :court(Court { row: row / 2, column: column / 2 })
  }
}

pub fn Place.on_lattice(self) -> (Int, Int) {
  match self {
    :landing(landing) => (2 * landing.row, 2 * landing.column)
    :court(court) => (2 * court.row + 1, 2 * court.column + 1)
    :flight(flight) => (flight.row + flight.end().row, flight.column + flight.end().column)
  }
}

pub table Direction | rows: Int | columns: Int | axis: Axis | is_forward: Bool {
  north             | -1        | 0            | :south     | false
  east              | 0         | 1            | :east      | true
  south             | 1         | 0            | :south     | true
  west              | 0         | -1           | :east      | false
}

pub fn Place.neighbor(self, grid: Grid, direction: Direction) -> Place? {
  (row, column) = (@on_lattice().0 + direction.rows, @on_lattice().1 + direction.columns)
  if 0 <= row <= 2 * grid.rows and 0 <= column <= 2 * grid.columns {
    place_at(row, column)
  } else {
    none
  }
}

// In reading order.
pub fn places(grid: Grid) -> List<Place> {
  width = 2 * grid.columns + 1
  List.filled_by((2 * grid.rows + 1) * width, i => place_at(i / width, i % width))
}

test "every place knows where it is on the lattice" (grid: Grid) {
  for place in places(grid) {
    expect place_at(place.on_lattice().0, place.on_lattice().1) == place
  }
}
