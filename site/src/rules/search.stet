// Looks for the smallest lasso that forces a flight. The search only proposes a lasso, and
// deduction.stet decides what that forces, so a slip here can't set a flight wrongly.
import ./deduction { only_slope }
import ./grid { Court }
import ./lasso { Lasso }
import ./plan { Plan }
import ./stairs { Stairs }

// What the search needs to know of a court. `links` has the positions of the courts that share an
// open flight with it.
data Cell { missing: Int, open_flights: Int, links: List<Int> }

// A lasso that's being grown, with the positions of its courts and its running sums.
data Patch { members: List<Int> = [], missing: Int = 0, open_flights: Int = 0 }

// It tries only lassos whose courts are joined by open flights. Any other falls into pieces, and
// if the whole forces a flight, then so does one of the pieces.
pub fn smallest_forcing_lasso(plan: Plan, stairs: Stairs, max_courts: Int) -> Lasso? {
  courts = plan.grid.courts()
  cells = courts.map(court => cell_of(plan, stairs, court))
  for size in 1..=max_courts {
    for first in 0..cells.size {
      if grow(cells, Patch {}, [first], size) is some(patch) {
        return Lasso.of(patch.members.map(at => courts[at]))
      }
    }
  }

  none
}

fn cell_of(plan: Plan, stairs: Stairs, court: Court) -> Cell {
  open = court.lap().filter(walk => stairs.is_open(walk.flight))
  neighbors = open.filter_map(walk => plan.grid.court_beside(walk.reversed()))
  Cell {
    missing: plan.clue(court) - stairs.gain_round(court),
    open_flights: open.size,
    links: neighbors.map(other => other.row * plan.grid.columns + other.column),
  }
}

// Tries each way to bring the patch up to this size, and no way twice: once a candidate has been
// passed over, nothing that follows may add it, and no court may come before the patch's first.
fn grow(cells: [Cell], patch: Patch, candidates: [Int], size: Int) -> Patch? {
  for i, added in candidates {
    larger = patch.plus(added, cells[added])
    if larger.members.size == size {
      if only_slope(larger.missing, larger.open_flights) is not none { return larger }
      continue
    }

    newly_reached = cells[added].links.filter(at => {
      at > larger.members[0] and not patch.members.has(at) and patch.links_to(cells[at]) == 0
    })

    if grow(cells, larger, candidates[i + 1..] + newly_reached, size) is some(found) {
      return found
    }
  }

  none
}

fn Patch.links_to(self, cell: Cell) -> Int { cell.links.count(at => @members.has(at)) }

fn Patch.plus(self, at: Int, cell: Cell) -> Patch {
  Patch {
    members: @members + [at],
    missing: @missing + cell.missing,

    // A flight that the court shares with the patch leaves the rims of both.
    open_flights: @open_flights + cell.open_flights - 2 * @links_to(cell),
  }
}
