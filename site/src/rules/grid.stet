// The ground plan: courts in rows and columns, a landing at each of their corners, and a flight of
// stairs along each of their sides. Row 0 is the northmost, and column 0 the westmost.

pub const max_side = 8

pub type Side = Int where 1 <= it <= max_side
pub type Index = Int where 0 <= it < max_side

// The lines of landings run between the courts and round the outside, so there is one more of them.
pub type Line = Int where 0 <= it <= max_side

pub data Grid { rows: Side, columns: Side }
pub data Court { row: Index, column: Index }
pub data Landing { row: Line, column: Line }

pub type Axis = east | south

// A flight starts at the landing in this row and column, and runs east or south from it.
pub data Flight { row: Line, column: Line, axis: Axis }

// A walk along one flight. Forward is east or south, and backward is west or north.
pub data Walk { flight: Flight, is_forward: Bool }

pub fn east(row: Line, column: Line) -> Flight { Flight { row, column, axis: :east } }
pub fn south(row: Line, column: Line) -> Flight { Flight { row, column, axis: :south } }

pub fn Flight.start(self) -> Landing { Landing { row: @row, column: @column } }

pub fn Flight.end(self) -> Landing {
  match @axis {
    :east => Landing { row: @row, column: @column + 1 }
    :south => Landing { row: @row + 1, column: @column }
  }
}

pub fn Flight.forward(self) -> Walk { Walk { flight: self, is_forward: true } }
pub fn Flight.backward(self) -> Walk { Walk { flight: self, is_forward: false } }

pub fn Walk.reversed(self) -> Walk { Walk { flight: @flight, is_forward: not @is_forward } }

pub fn Walk.from(self) -> Landing {
  if @is_forward { @flight.start() } else { @flight.end() }
}

pub fn Walk.to(self) -> Landing { @reversed().from() }

// One clockwise lap, from the court's north-west corner.
pub fn Court.lap(self) -> [Walk; 4] {
  claim result[0].from() == Landing { row: @row, column: @column }
  claim result[1].from() == Landing { row: @row, column: @column + 1 }
  claim result[2].from() == Landing { row: @row + 1, column: @column + 1 }
  claim result[3].from() == Landing { row: @row + 1, column: @column }
  claim every i in 0..4 { result[i].to() == result[(i + 1) % 4].from() }

  [
    east(@row, @column).forward(),
    south(@row, @column + 1).forward(),
    east(@row + 1, @column).backward(),
    south(@row, @column).backward(),
  ]
}

pub fn Grid.has_court(self, court: Court) -> Bool { court.row < @rows and court.column < @columns }

pub fn Grid.has_landing(self, landing: Landing) -> Bool {
  landing.row <= @rows and landing.column <= @columns
}

pub fn Grid.has_flight(self, flight: Flight) -> Bool {
  match flight.axis {
    :east => flight.row <= @rows and flight.column < @columns
    :south => flight.row < @rows and flight.column <= @columns
  }
}

// In reading order, as are the landings and the flights.
pub fn Grid.courts(self) -> List<Court> {
  claim every court: Court { result.has(court) == @has_court(court) }
  claim every at, court in result { at == court.row * @columns + court.column }

  var courts = List<Court>()
  for row in 0..@rows {
    for column in 0..@columns { courts.push(Court { row, column }) }
  }

  courts
}

pub fn Grid.landings(self) -> List<Landing> {
  claim every landing: Landing { result.has(landing) == @has_landing(landing) }
  claim result.size == (@rows + 1) * (@columns + 1)

  var landings = List<Landing>()
  for row in 0..=@rows {
    for column in 0..=@columns { landings.push(Landing { row, column }) }
  }

  landings
}

pub fn Grid.flights(self) -> List<Flight> {
  claim every flight: Flight { result.has(flight) == @has_flight(flight) }
  claim result.size <= 2 * (max_side + 1) * (max_side + 1)

  prove every flight: Flight {
    if @has_flight(flight) { @landings().has(flight.start()) }
  }

  @landings()
    .flat_map(landing => [east(landing.row, landing.column), south(landing.row, landing.column)])
    .filter(flight => @has_flight(flight))
}

// The court that's on a walker's right, which has this walk in its lap. There's none outside the
// walls.
pub fn Grid.court_beside(self, walk: Walk) -> Court? {
  claim every court: Court {
    (result == court) == (@has_court(court) and court.lap().has(walk))
  }

  Flight { row, column, axis } = walk.flight
  court = match (axis, walk.is_forward) {
    (:east, false) => Court { row: try Index.of(row - 1), column: try Index.of(column) }
    (:south, true) => Court { row: try Index.of(row), column: try Index.of(column - 1) }
    else => Court { row: try Index.of(row), column: try Index.of(column) }
  }

  if @has_court(court) { court } else { none }
}

// The two, three or four ways to leave a landing.
pub fn Grid.exits(self, landing: Landing) -> List<Walk> {
  require @has_landing(landing)
  claim every walk: Walk {
    result.has(walk) == (@has_flight(walk.flight) and walk.from() == landing)
  }

  (row, column) = (landing.row, landing.column)
  var exits = List<Walk>()
  if column < @columns { exits.push(east(row, column).forward()) }
  if row < @rows { exits.push(south(row, column).forward()) }
  if column > 0 { exits.push(east(row, column - 1).backward()) }
  if row > 0 { exits.push(south(row - 1, column).backward()) }
  exits
}
