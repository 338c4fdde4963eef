// All that a player has put on a level: the flights that are set, and what's jotted in pencil.
import ./grid { Walk }
import ./stairs { Slope, Stairs }

// A jotting is the one slope that a flight can't have. Jottings are kept as a second set of stairs,
// since they too count oppositely when they're walked backward.
pub data Board { stairs: Stairs = Stairs {}, ruled_out: Stairs = Stairs {} }

pub fn Board.is_empty(self) -> Bool { @stairs.slopes.is_empty() and @ruled_out.slopes.is_empty() }

// The jotting that shows. A flight that's set hides its jotting until it's open again.
pub fn Board.jotting(self, walk: Walk) -> Slope? {
  if @stairs.is_open(walk.flight) { @ruled_out.slope(walk) } else { none }
}
