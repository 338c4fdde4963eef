// A plain version of the board, written from the README's rules. It takes a level's clues, marks
// and answer from the real code, and works everything else out by itself.
import ../rules/grid { Flight }
import ../rules/levels { Level }

// A landing or a court, by its row and column. They count from 1, as they do in the labels.
pub data Spot { row: Int, column: Int }

// A flight, from its north or west end.
pub data Edge { from: Spot, to: Spot }

// What each flight that's set gains, from its north or west end.
pub type Rises = Map<Edge, Int>

// A jotting is what a flight can't gain.
pub data PlainBoard { rises: Rises = Map(), jottings: Rises = Map() }

pub fn PlainBoard.is_empty(self) -> Bool { @rises.size + @jottings.size == 0 }

pub fn PlainBoard.showing(self) -> List<Edge> {
  @jottings.keys().filter(edge => not @rises.has(edge))
}

pub data PlainPuzzle {
  title: Text,
  edges: List<Edge>,
  clues: Map<Spot, Int>,

  // What every flight gains as it leaves the landing, which is -1 for a peak.
  marks: Map<Spot, Int>,
  answer: Rises,
}

pub fn PlainPuzzle.of(id: Str) -> PlainPuzzle {
  level = Level.from_id(id) else panic("it's in the book")
  puzzle = level.puzzle()
  var clues = Map<Spot, Int>()
  for row, line in puzzle.plan.clues {
    for column, clue in line { clues[spot(row + 1, column + 1)] = clue }
  }

  PlainPuzzle {
    title: level.title(),
    edges: puzzle.plan.grid.flights().map(edge_of),
    clues,
    marks: Map.of(
      puzzle.plan.marks.keys(),
      at => (spot(at.row + 1, at.column + 1), if puzzle.plan.marks[at] == :peak { -1 } else { 1 }),
    ),
    answer: Map.of(
      puzzle.answer.slopes.keys(),
      flight => (edge_of(flight), puzzle.answer.slopes[flight].rise),
    ),
  }
}

fn spot(row: Int, column: Int) -> Spot { Spot { row, column } }

fn edge_of(flight: Flight) -> Edge {
  from = spot(flight.row + 1, flight.column + 1)
  Edge {
    from,
    to: if flight.axis == :east {
      spot(from.row, from.column + 1)
    } else {
      spot(from.row + 1, from.column)
    },
  }
}

pub fn Edge.runs_east(self) -> Bool { @from.row == @to.row }

// 1 if a clockwise lap of these courts walks the flight forward, -1 if backward, and otherwise 0.
fn Edge.sense(self, courts: [Spot]) -> Int {
  if @runs_east() {
    Int(courts.has(@from)) - Int(courts.has(spot(@from.row - 1, @from.column)))
  } else {
    Int(courts.has(spot(@from.row, @from.column - 1))) - Int(courts.has(@from))
  }
}

pub data Sums { total: Int, gained: Int, open: List<Edge> }

pub fn Sums.left(self) -> Int { @total - @gained }

pub fn PlainPuzzle.sums(self, rises: Rises, courts: [Spot]) -> Sums {
  Sums {
    total: courts.sum(court => @clues[court]),
    gained: @edges.sum(edge => edge.sense(courts) * (rises.get(edge) else 0)),
    open: @edges.filter(edge => edge.sense(courts) != 0 and not rises.has(edge)),
  }
}

// This is empty unless the rope is taut.
pub fn PlainPuzzle.forced(self, rises: Rises, courts: [Spot]) -> Rises {
  sums = @sums(rises, courts)
  is_taut = sums.left().abs() == sums.open.size or (sums.left() == 0 and sums.open.size == 1)
  if not is_taut { return Map() }
  Map.of(sums.open, edge => (edge, edge.sense(courts) * sums.left() / sums.open.size))
}

// What each open flight of the rope gains in some way that obeys the jottings and adds up. This is
// none unless the rope is slack and has a jotting on an open flight.
fn PlainPuzzle.choices(self, board: PlainBoard, courts: [Spot]) -> Map<Edge, List<Int>>? {
  sums = @sums(board.rises, courts)
  is_slack = sums.left().abs() < sums.open.size and @forced(board.rises, courts).is_empty()
  if not (is_slack and sums.open.any(edge => board.jottings.has(edge))) { return none }

  var choices = Map<Edge, List<Int>>()
  for edge in sums.open {
    var gains = Set.of([0])
    for other in sums.open.filter(other => other != edge) {
      var next = Set<Int>()
      for gain in gains {
        for rise in board.allowed(other) { next.add(gain + rise * other.sense(courts)) }
      }

      gains = next
    }

    choices[edge] =
      board.allowed(edge).filter(rise => gains.has(sums.left() - rise * edge.sense(courts)))
  }

  choices
}

fn PlainBoard.allowed(self, edge: Edge) -> List<Int> {
  [-1, 0, 1].filter(rise => @jottings.get(edge) != rise)
}

// What the lasso's button sets.
pub fn PlainPuzzle.offered(self, board: PlainBoard, courts: [Spot]) -> Rises {
  choices = @choices(board, courts) else return @forced(board.rises, courts)
  Map.of(choices.keys().filter(edge => choices[edge].size == 1), edge => (edge, choices[edge][0]))
}

pub fn PlainPuzzle.flights_of_mark(self, mark: Spot) -> Rises {
  touching = @edges.filter(edge => edge.from == mark or edge.to == mark)
  Map.of(touching, edge => (edge, if edge.from == mark { @marks[mark] } else { -@marks[mark] }))
}

// The rest are what the page should say.

pub fn with_sign(number: Int) -> Text {
  if number > 0 { "+{number}" } else { "{number}".replace("-", "−") }
}

pub fn flight_state(board: PlainBoard, edge: Edge) -> Text {
  match board.rises.get(edge) {
    none => match board.jottings.get(edge) {
      none => "open"
      some(0) => "open, can’t be level"
      some(1) => if edge.runs_east() { "open, can’t climb east" } else { "open, can’t climb south" }
      some(_) => if edge.runs_east() { "open, can’t climb west" } else { "open, can’t climb north" }
    }
    some(0) => "level"
    some(1) => if edge.runs_east() { "climbs east" } else { "climbs south" }
    some(_) => if edge.runs_east() { "climbs west" } else { "climbs north" }
  }
}

// What the board shows in gold, which leaves out a taut rope's flights.
pub fn PlainPuzzle.settled(self, board: PlainBoard, courts: [Spot]) -> Rises {
  if @choices(board, courts) is none { Map() } else { @offered(board, courts) }
}

pub fn offer_state(settled: Rises, edge: Edge) -> Text {
  if settled.has(edge) {
    ", offered: " + flight_state(PlainBoard { rises: settled }, edge)
  } else {
    ""
  }
}

pub fn PlainPuzzle.court_state(self, rises: Rises, court: Spot) -> Text {
  sums = @sums(rises, [court])
  clue = "clue {with_sign(@clues[court])}"
  if sums.left().abs() > sums.open.size { return "{clue}, broken" }
  if sums.open.is_empty() { "{clue}, met" } else { clue }
}

pub fn PlainPuzzle.mark_state(self, rises: Rises, mark: Spot) -> Text {
  name = if @marks[mark] == -1 { "peak" } else { "pit" }
  wanted = @flights_of_mark(mark)
  if wanted.any((edge, rise) => (rises.get(edge) else rise) != rise) { return "{name}, broken" }
  if wanted.all((edge, _) => rises.has(edge)) { "{name}, met" } else { name }
}

// How the verdict on a lasso begins.
pub fn PlainPuzzle.verdict(self, board: PlainBoard, courts: [Spot]) -> Text {
  if @choices(board, courts) is some(choices) {
    if choices.any((_, left) => left.is_empty()) { return "There’s no way" }
    if @offered(board, courts).is_empty() { return "The jottings settle nothing yet." }
    return "The jottings settle the flight"
  }

  rises = board.rises
  sums = @sums(rises, courts)
  if sums.left().abs() > sums.open.size { return "This can’t add up." }
  if sums.open.is_empty() { return "It all adds up." }
  if @forced(rises, courts).is_empty() { return "The rope is slack" }
  flights = if sums.open.size == 1 { "Its last flight" } else { "Every open flight" }
  duty = if sums.left() > 0 { "climb" } else if sums.left() < 0 { "descend" } else { "be level" }
  "The rope is taut. {flights} must {duty}"
}
