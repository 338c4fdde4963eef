// The things on the board that can be pointed at.
import ./grid { Court, Flight, Grid, Landing, east, south }

pub type Place = landing(Landing) | flight(Flight) | court(Court)

// Places lie on a lattice that's twice as fine as the grid. A landing has an even row and column,
// a court has an odd row and column, and a flight has one of each.
fn place_at(row: Int, column: Int) -> Place {
  match (row % 2, column % 2) {
    (0, 0) => :landing(Landing { row: row / 2, column: column / 2 })
    (0, _) => :flight(east(row / 2, column / 2))
    (_, 0) => :flight(south(row / 2, column / 2))
    else => :court(Court { row: row / 2, column: column / 2 })
  }
}

// In reading order.
pub fn places(grid: Grid) -> List<Place> {
  width = 2 * grid.columns + 1
  List.filled_by((2 * grid.rows + 1) * width, i => place_at(i / width, i % width))
}
