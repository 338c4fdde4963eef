import ./grid { Court, Grid, Walk, east, south }
import ./plan { Clue }

// Tries every slope on every open flight of the rope.
fn plain_outlook(plan: Plan, board: Board, lasso: Lasso) -> Outlook {
  open = lasso.rim().filter(walk => board.stairs.is_open(walk.flight))
  var ways = List<Stairs>()
  for code in 0..3.pow(open.size) {
    var way = copy board.stairs
    for i, walk in open { way.set(walk, Slope.all[code / 3.pow(i) % 3]) }
    if open.all(walk => way.slope(walk) != board.ruled_out.slope(walk))
        and way.gain(lasso.rim()) == lasso.courts.sum(court => plan.clue(court)) {
      ways.push(way)
    }
  }

  first = ways.first() else return :no_way
  var same = Stairs {}
  for walk in open {
    slope = first.slope(walk) else panic("a way sets every flight")
    if ways.all(way => way.slope(walk) == slope) { same.set(walk, slope) }
  }

  if same.slopes.is_empty() { :nothing_yet } else { :settles(same) }
}

fn expect_the_plain_outlook(plan: Plan, board: Board, lasso: Lasso) {
  speaks = tension_of(plan, board.stairs, lasso) == :slack
    and lasso.rim()
      .any(walk => board.stairs.is_open(walk.flight) and board.ruled_out.slopes.has(walk.flight))
  expect outlook_of(plan, board, lasso)
    == if speaks { some(plain_outlook(plan, board, lasso)) } else { none }
}

test "one court's outlook is what trying every way gives, for any clue and any jottings" {
  court = Court { row: 0, column: 0 }
  plan = Plan([[Clue(each(-4..=4))]])
  for code in 0..4.pow(4) {
    var board = Board {}
    for i, walk in court.lap() { board.jot(walk, Slope.all.get(code / 4.pow(i) % 4)) }
    expect_the_plain_outlook(plan, board, Lasso.of([court]))
  }
}

test "any lasso's outlook is what trying every way gives, with set flights and hidden jottings" (
  clues: [Clue; 4],
  inside: [Bool; 4],
  flights: [(Bool, Slope?, Slope?); 12],
) {
  plan = Plan([[clues[0], clues[1]], [clues[2], clues[3]]])
  var board = Board {}
  for i, flight in plan.grid.flights() {
    (is_set, slope, jotting) = flights[i]
    board.jot(flight.forward(), jotting)
    if is_set and slope is some(chosen) { board.stairs.set(flight.forward(), chosen) }
  }

  courts = plan.grid.courts().filter(court => inside[2 * court.row + court.column])
  expect_the_plain_outlook(plan, board, Lasso.of(courts))
}

test "the longest rope of all is settled by whether its sum is odd" {
  plan = Plan(List.filled(8, List.filled(8, Clue(0))))
  lasso = Lasso.of(plan.grid.courts().filter(court => (court.row + court.column) % 2 == 0))
  var board = Board {}, last = Stairs {}
  for walk in lasso.rim()[1..] { board.jot(walk, :level) }
  expect lasso.rim().size == 128 and outlook_of(plan, board, lasso) == :nothing_yet
  board.jot(lasso.rim()[0], :up)
  last.set(lasso.rim()[0], :down)
  expect outlook_of(plan, board, lasso) == :settles(last)
}
