// Stairs as text, for saving: one letter for each flight, in reading order.
import ./board { Board }
import ./grid { Flight, Grid }
import ./stairs { Slope, Stairs }

table letter(slope: Slope?) -> Str {
  some(:up)    => "u"
  some(:down)  => "d"
  some(:level) => "l"
  none         => "."
}

pub spec fn spells(text: [u8], flights: [Flight], stairs: Stairs) -> Bool {
  text.size == flights.size and every i, flight in flights {
    text[i] == match stairs.slopes.get(flight) {
      some(:up) => 'u'
      some(:down) => 'd'
      some(:level) => 'l'
      none => '.'
    }
  }
}

pub fn write_stairs(grid: Grid, stairs: Stairs) -> Text {
  claim spells(result, grid.flights(), stairs)

  var text = ""
  for flight in grid.flights() { text.add(letter(stairs.slope(flight.forward()))) }
  text
}

// Text of the wrong length was written for some other grid, so it gives no flights at all.
pub fn read_stairs(grid: Grid, text: Str) -> Stairs {
  claim every written: Stairs {
    if spells(text, grid.flights(), written) {
      every flight in grid.flights() { result.slopes.get(flight) == written.slopes.get(flight) }
    }
  }

  // However the text was damaged, no flight is set that isn't on the board.
  claim every flight: Flight { grid.has_flight(flight) or result.is_open(flight) }
  claim if text.is_empty() { result.slopes.is_empty() }

  var stairs = Stairs {}
  flights = grid.flights()
  if text.size != flights.size { return stairs }
  for i, flight in flights {
    invariant every other: Flight { stairs.is_open(other) or flights[..i].has(other) }
    invariant every written: Stairs {
      if spells(text, flights, written) {
        every done in flights[..i] { stairs.slopes.get(done) == written.slopes.get(done) }
      }
    }

    slope = Slope.all.first_where(slope => letter(slope)[0] == text[i]) else continue
    stairs.set(flight.forward(), slope)
  }

  stairs
}

// A board's flights, and then its jottings.
pub fn write_board(grid: Grid, board: Board) -> Text {
  claim every flight in grid.flights() { reads_back(grid, result, board, flight) }

  "{write_stairs(grid, board.stairs)} {write_stairs(grid, board.ruled_out)}"
}

// What `write_stairs` wrote reads as a board with no jottings.
pub fn read_board(grid: Grid, text: Str) -> Board {
  (stairs, ruled_out) = text.cut(' ')
  Board { stairs: read_stairs(grid, stairs), ruled_out: read_stairs(grid, ruled_out else "") }
}

pub spec fn reads_back(grid: Grid, text: Str, board: Board, flight: Flight) -> Bool {
  read_board(grid, text).stairs.slopes.get(flight) == board.stairs.slopes.get(flight)
    and read_board(grid, text).ruled_out.slopes.get(flight) == board.ruled_out.slopes.get(flight)
}

test "stairs read back as they were written" (grid: Grid, slopes: [Slope?]) {
  var stairs = Stairs {}
  for i, flight in grid.flights() {
    if slopes.get(i) is some(some(slope)) { stairs.set(flight.forward(), slope) }
  }

  expect read_stairs(grid, write_stairs(grid, stairs)) == stairs
}

test "damaged text leaves flights open" {
  grid = Grid { rows: 1, columns: 1 }
  for (damaged, kept) in [("ud", "...."), ("udlud", "...."), ("u?él", "...."), ("uéd", "u..d")] {
    expect write_stairs(grid, read_stairs(grid, damaged)) == kept
  }
}
