// What a slack rope makes of the jottings on it. It goes by its own sum, and never by the answer.
import ./board { Board, keeps_jottings }
import ./deduction { leads_to, tally }
import ./grid { Flight, Walk }
import ./lasso { Lasso }
import ./plan { Plan, is_answer }
import ./stairs { Slope, Stairs }
import ./status { tension_of }

part proofs/reach

// The stairs have just the flights whose slope is the same in every way to make the rope add up.
pub type Outlook = no_way | settles(Stairs) | nothing_yet

// A way gives each of a rope's open flights a slope that its jotting allows, and gains what's
// missing. Both lists follow the rope, and so do their slopes.
pub spec fn is_way(jottings: [Slope?], missing: Int, way: [Slope]) -> Bool {
  way.size == jottings.size
    and (every at, slope in way { jottings[at] != slope })
    and way.sum(slope => slope.rise) == missing
}

pub spec fn has_a_way(jottings: [Slope?], missing: Int) -> Bool {
  any way: List<Slope> { is_way(jottings, missing, way) }
}

// There's a way, and this flight has this slope in every one.
pub spec fn is_settled(jottings: [Slope?], missing: Int, at: Int, slope: Slope) -> Bool {
  has_a_way(jottings, missing) and every way: List<Slope> {
    if is_way(jottings, missing, way) { way.get(at) == slope }
  }
}

// Returns none unless the rope is slack, and has a jotting on an open flight.
pub fn outlook_of(plan: Plan, board: Board, lasso: Lasso) -> Outlook? {
  require lasso.courts.all(court => plan.grid.has_court(court))
  spec figures = tally(plan, board.stairs, lasso)
  spec missing = figures.total - figures.gained
  spec jotted = figures.open.map(walk => board.ruled_out.slope(walk))
  claim (result is not none)
    == (tension_of(plan, board.stairs, lasso) == :slack
      and any walk in figures.open { board.ruled_out.slopes.has(walk.flight) })

  // It says that there's no way just when there's none.
  claim if result is not none { (result == :no_way) == not has_a_way(jotted, missing) }

  // It offers every flight that its sum settles, and no other.
  claim if result == :nothing_yet {
    every at in 0..jotted.size {
      every slope: Slope { not is_settled(jotted, missing, at, slope) }
    }
  }

  claim if result is some(:settles(offered)) {
    every at, walk in figures.open {
      every slope: Slope {
        (offered.slope(walk) == slope) == is_settled(jotted, missing, at, slope)
      }
    }
  }

  claim if result is some(:settles(offered)) {
    not offered.slopes.is_empty() and every flight: Flight {
      offered.is_open(flight)
        or (board.stairs.is_open(flight) and any walk in figures.open { walk.flight == flight })
    }
  }

  // A player whose flights and jottings are right is never told otherwise, or led astray.
  claim every answer: Stairs {
    if is_answer(plan, answer)
        and leads_to(board.stairs, answer)
        and keeps_jottings(board, answer) {
      result != :no_way and if result is some(:settles(offered)) { leads_to(offered, answer) }
    }
  }

  if tension_of(plan, board.stairs, lasso) != :slack { return none }
  sums = tally(plan, board.stairs, lasso)
  jottings = sums.open.map(walk => board.jotting(walk))
  if jottings.all(jotting => jotting is none) { return none }

  prove jottings == jotted
  prove every answer: Stairs {
    if is_answer(plan, answer)
        and leads_to(board.stairs, answer)
        and keeps_jottings(board, answer) {
      is_way(jottings, missing, slopes_along(answer, sums.open)) and has_a_way(jottings, missing)
    }
  } by {
    an_answer_is_a_way(board, answer, sums.open, jottings, missing)
  }

  if not can_gain(jottings, sums.missing()) { return :no_way }
  settled = settled_flights(sums.open, jottings, sums.missing())
  if settled.slopes.is_empty() { :nothing_yet } else { :settles(settled) }
}

fn settled_flights(open: [Walk], jottings: [Slope?], missing: Int) -> Stairs {
  require jottings.size == open.size
  proved require open.all_distinct(walk => walk.flight)
  claim every at, walk in open {
    every slope: Slope {
      (result.slope(walk) == slope) == is_settled(jottings, missing, at, slope)
    }
  }

  claim every flight: Flight {
    result.is_open(flight) or any walk in open { walk.flight == flight }
  }

  claim every answer: Stairs {
    if is_way(jottings, missing, slopes_along(answer, open))
        and (every walk in open { not answer.is_open(walk.flight) }) {
      leads_to(result, answer)
    }
  }

  var settled = Stairs {}
  for at, walk in open {
    invariant every done in 0..at {
      every slope: Slope {
        (settled.slope(open[done]) == slope) == is_settled(jottings, missing, done, slope)
      }
    }

    invariant every flight: Flight {
      settled.is_open(flight) or any done in open[..at] { done.flight == flight }
    }

    if settled_slope(jottings, missing, at) is some(slope) { settled.set(walk, slope) }
  }

  settled
}

fn settled_slope(jottings: [Slope?], missing: Int, at: Int) -> Slope? {
  require 0 <= at < jottings.size
  claim every slope: Slope {
    (result == slope) == is_settled(jottings, missing, at, slope)
  }

  proof the_others_decide(jottings, missing, at, :up)
  proof the_others_decide(jottings, missing, at, :down)
  proof the_others_decide(jottings, missing, at, :level)
  others = jottings[..at] + jottings[at + 1..]
  left = Slope.all.filter(slope => jottings[at] != slope and can_gain(others, missing - slope.rise))
  if left is [only] { only } else { none }
}

// Flights that can't be level reach only every other gain from their least to their most. Any
// flight that can be level has two slopes that differ by one, which fills in the gaps.
fn can_gain(jottings: [Slope?], gain: Int) -> Bool {
  claim result == has_a_way(jottings, gain)

  prove every way: List<Slope> {
    if is_way(jottings, gain, way) { is_in_reach(jottings, gain) }
  } by {
    a_way_is_in_reach(jottings, gain, way)
  }

  prove if is_in_reach(jottings, gain) { has_a_way(jottings, gain) } by {
    reach_has_a_way(jottings, gain)
  }

  least = -jottings.count(jotting => jotting != :down)
  most = jottings.count(jotting => jotting != :up)
  least <= gain <= most and (jottings.any(jotting => jotting != :level) or (gain - least) % 2 == 0)
}
