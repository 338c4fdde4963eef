// What a slack rope makes of the jottings on it. It goes by its own sum, and never by the answer.
import ./board { Board }
import ./deduction { tally }
import ./lasso { Lasso }
import ./plan { Plan }
import ./stairs { Slope, Stairs }
import ./status { tension_of }

// The stairs have just the flights whose slope is the same in every way to make the rope add up.
pub type Outlook = no_way | settles(Stairs) | nothing_yet

// Returns none unless the rope is slack, and has a jotting on an open flight.
pub fn outlook_of(plan: Plan, board: Board, lasso: Lasso) -> Outlook? {
  require lasso.courts.all(court => plan.grid.has_court(court))

  if tension_of(plan, board.stairs, lasso) != :slack { return none }
  sums = tally(plan, board.stairs, lasso)
  jottings = sums.open.map(walk => board.jotting(walk))
  if jottings.all(jotting => jotting is none) { return none }
  if not can_gain(jottings, sums.missing()) { return :no_way }

  var settled = Stairs {}
  for at, walk in sums.open {
    if settled_slope(jottings, sums.missing(), at) is some(slope) { settled.set(walk, slope) }
  }

  if settled.slopes.is_empty() { :nothing_yet } else { :settles(settled) }
}

// From here on, each open flight is just the slope that it can't have as the rope walks it, if any.

fn settled_slope(jottings: [Slope?], missing: Int, at: Int) -> Slope? {
  others = jottings[..at] + jottings[at + 1..]
  left = Slope.all.filter(slope => jottings[at] != slope and can_gain(others, missing - slope.rise))
  if left is [only] { only } else { none }
}

// Flights that can't be level reach only every other gain from their least to their most. Any
// flight that can be level has two slopes that differ by one, which fills in the gaps.
fn can_gain(jottings: [Slope?], gain: Int) -> Bool {
  least = -jottings.count(jotting => jotting != :down)
  most = jottings.count(jotting => jotting != :up)
  least <= gain <= most and (jottings.any(jotting => jotting != :level) or (gain - least) % 2 == 0)
}
