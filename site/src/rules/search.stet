// Looks for the smallest lasso that forces a flight. The search only proposes a lasso, and
// deduction.stet decides what that forces, so a slip here can't set a flight wrongly.
import ./deduction {
  choices, gain_splits, is_awaited, is_taut, leads_to, only_slope, taut_means_one_choice,
}
import ./grid { Court, Walk }
import ./lasso { Lasso, is_side }
import ./plan { Plan, is_answer }
import ./stairs { Stairs }

part proofs/growth
part proofs/patches
part proofs/smallest

// What the search needs to know of a court. `links` has the positions of the courts that share an
// open flight with it.
data Cell { missing: Int, open_flights: Int, links: List<Int> }

// A lasso that's being grown, with the positions of its courts and its running sums.
data Patch { members: List<Int> = [], missing: Int = 0, open_flights: Int = 0 }

// No lasso of this many courts or fewer is taut, whether or not its courts touch.
pub spec fn none_is_taut(plan: Plan, stairs: Stairs, answer: Stairs, max_courts: Int) -> Bool {
  every lasso: Lasso {
    if lasso.courts.size <= max_courts
        and every court in lasso.courts { plan.grid.has_court(court) } {
      not is_taut(stairs, answer, lasso.courts)
    }
  }
}

// It tries only lassos whose courts are joined by open flights. Any other falls into pieces, and
// if the whole forces a flight, then so does one of the pieces.
pub fn smallest_forcing_lasso(plan: Plan, stairs: Stairs, max_courts: Int) -> Lasso? {
  claim if result is some(lasso) {
    lasso.courts.size <= max_courts and every court in lasso.courts { plan.grid.has_court(court) }
  }

  // While the stairs can still be finished, it finds a taut lasso and there's no smaller one.
  claim every answer: Stairs {
    if is_answer(plan, answer) and leads_to(stairs, answer) {
      match result {
        some(lasso) => is_taut(stairs, answer, lasso.courts)
          and none_is_taut(plan, stairs, answer, lasso.courts.size - 1)
        none => none_is_taut(plan, stairs, answer, max_courts)
      }
    }
  }

  courts = plan.grid.courts()
  cells = courts.map(court => cell_of(plan, stairs, court))
  spec survey = Survey { plan, stairs, courts, cells }
  proof cells_are_linked(survey)
  for size in 1..=max_courts {
    invariant if can_be_finished(survey) { none_forces(cells, size - 1) }

    for first in 0..cells.size {
      invariant every target: List<Int> {
        if target.size == size and is_target(cells, target) {
          every at in target { at >= first }
        }
      }

      if grow(cells, Patch {}, [first], size) is some(patch) {
        proof the_find_is_smallest(survey, patch.members)
        return Lasso.of(patch.members.map(at => courts[at]))
      }
    }

    proof one_size_is_done(survey, size)
  }

  prove every answer: Stairs {
    if is_finished_by(survey, answer) { none_is_taut(plan, stairs, answer, max_courts) }
  } by {
    no_lasso_is_taut(survey, answer, max_courts)
  }

  none
}

fn cell_of(plan: Plan, stairs: Stairs, court: Court) -> Cell {
  require plan.grid.has_court(court)
  claim describes(plan, stairs, court, result)

  open = court.lap().filter(walk => stairs.is_open(walk.flight))
  neighbors = open.filter_map(walk => plan.grid.court_beside(walk.reversed()))
  prove every other: Court {
    neighbors.has(other)
      == (plan.grid.has_court(other) and share_an_open_flight(stairs, court, other))
  }

  prove neighbors.all_distinct(other => other)
  links = neighbors.map(other => other.row * plan.grid.columns + other.column)
  proof links_to_neighbors(plan, neighbors, links)
  Cell { missing: plan.clue(court) - stairs.gain_round(court), open_flights: open.size, links }
}

// Tries each way to bring the patch up to this size, and no way twice: once a candidate has been
// passed over, nothing that follows may add it, and no court may come before the patch's first.
fn grow(cells: [Cell], patch: Patch, candidates: [Int], size: Int) -> Patch? {
  proved require are_linked(cells) and is_counted(cells, patch) and patch.members.size < size
  proved require is_frontier(cells, patch.members, candidates)

  // Only cells that no real board has could give a count below zero.
  claim if result is some(found) {
    is_counted(cells, found)
      and found.members.size == size
      and (found.open_flights < 0 or forces(cells, found.members))
  }

  claim every target: List<Int> {
    if target.size == size and is_within_reach(cells, patch.members, candidates, target) {
      result is not none
    }
  }

  for i, added in candidates {
    invariant every target: List<Int> {
      if target.size == size and is_within_reach(cells, patch.members, candidates, target) {
        every passed in candidates[..i] { not target.has(passed) }
      }
    }

    larger = patch.plus(added, cells[added])
    prove is_counted(cells, larger)
    if larger.members.size == size {
      proof a_whole_target_forces(cells, patch.members, candidates, larger.members, added)
      if only_slope(larger.missing, larger.open_flights) is not none { return larger }
      continue
    }

    newly_reached = cells[added].links.filter(at => {
      at > larger.members[0] and not patch.members.has(at) and patch.links_to(cells[at]) == 0
    })

    proof frontier_moves_on(cells, patch.members, candidates, i, newly_reached)
    if grow(cells, larger, candidates[i + 1..] + newly_reached, size) is some(found) {
      return found
    }
  }

  none
}

fn Patch.links_to(self, cell: Cell) -> Int {
  claim (result > 0) == touches(cell, @members)

  cell.links.count(at => @members.has(at))
}

fn Patch.plus(self, at: Int, cell: Cell) -> Patch {
  Patch {
    members: @members + [at],
    missing: @missing + cell.missing,

    // A flight that the court shares with the patch leaves the rims of both.
    open_flights: @open_flights + cell.open_flights - 2 * @links_to(cell),
  }
}
