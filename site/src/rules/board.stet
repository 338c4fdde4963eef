// All that a player has put on a level: the flights that are set, and what's jotted in pencil.
import ./grid { Flight, Walk }
import ./stairs { Slope, Stairs }

// A jotting is the one slope that a flight can't have. Jottings are kept as a second set of stairs,
// since they too count oppositely when they're walked backward.
pub data Board { stairs: Stairs = Stairs {}, ruled_out: Stairs = Stairs {} }

pub fn Board.is_empty(self) -> Bool { @stairs.slopes.is_empty() and @ruled_out.slopes.is_empty() }

// The jotting that shows. A flight that's set hides its jotting until it's open again.
pub fn Board.jotting(self, walk: Walk) -> Slope? {
  if @stairs.is_open(walk.flight) { @ruled_out.slope(walk) } else { none }
}

// Rules out a slope for someone who walks this way, or rubs out the jotting if there's no slope.
pub fn Board.jot(edit self, walk: Walk, slope: Slope?) {
  claim identical(@stairs, old @stairs)
  claim if @stairs.is_open(walk.flight) {
    @jotting(walk) == slope
  } else {
    identical(self, old self)
  }

  claim every other: Flight {
    other == walk.flight or @ruled_out.slopes.get(other) == (old @ruled_out).slopes.get(other)
  }

  if not @stairs.is_open(walk.flight) { return }
  if slope is some(chosen) { @ruled_out.set(walk, chosen) } else { @ruled_out.clear(walk.flight) }
}

pub fn Board.shows_a_jotting(self) -> Bool {
  claim result == any flight: Flight { @jotting(flight.forward()) is not none }

  @ruled_out.slopes.any((flight, _) => @stairs.is_open(flight))
}

// The flight is open, and its jotting rules out the slope that it has in this answer.
pub spec fn is_misjotted(board: Board, answer: Stairs, flight: Flight) -> Bool {
  board.stairs.is_open(flight)
    and board.ruled_out.slopes.has(flight)
    and board.ruled_out.slopes.get(flight) == answer.slopes.get(flight)
}

pub spec fn keeps_jottings(board: Board, answer: Stairs) -> Bool {
  every flight: Flight { not is_misjotted(board, answer, flight) }
}
