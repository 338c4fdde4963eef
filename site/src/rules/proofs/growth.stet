// Why `grow` overlooks no joined-up patch. This knows cells and their links, but not stairs.
part of search

// Some different cells, by their positions.
spec fn is_set_of(cells: [Cell], members: [Int]) -> Bool {
  members.all_distinct(at => at) and every at in members { 0 <= at < cells.size }
}

// Each link goes both ways, between two different cells.
spec fn are_linked(cells: [Cell]) -> Bool {
  every at, cell in cells {
    is_set_of(cells, cell.links)
      and every other in cell.links { other != at and cells[other].links.has(at) }
  }
}

spec fn touches(cell: Cell, members: [Int]) -> Bool {
  any at in cell.links { members.has(at) }
}

// These two are what `Patch.plus` comes to, if the members are added in order.
spec fn missing_from(cells: [Cell], members: [Int]) -> Int {
  require every at in members { 0 <= at < cells.size }

  last = members.last() else return 0
  missing_from(cells, members[..members.size - 1]) + cells[last].missing
}

spec fn open_round(cells: [Cell], members: [Int]) -> Int {
  require every at in members { 0 <= at < cells.size }

  last = members.last() else return 0
  earlier = members[..members.size - 1]
  open_round(cells, earlier)
    + cells[last].open_flights
    - 2 * cells[last].links.count(at => earlier.has(at))
}

spec fn is_counted(cells: [Cell], patch: Patch) -> Bool {
  is_set_of(cells, patch.members)
    and patch.missing == missing_from(cells, patch.members)
    and patch.open_flights == open_round(cells, patch.members)
}

spec fn forces(cells: [Cell], members: [Int]) -> Bool {
  is_set_of(cells, members)
    and choices(missing_from(cells, members), open_round(cells, members)) == 1
}

// What the search must find: a set that forces a flight, in whatever order it's counted, and whose
// every lesser part touches the rest.
spec fn is_target(cells: [Cell], target: [Int]) -> Bool {
  is_set_of(cells, target) and every piece: List<Int> {
    if is_piece_of(cells, target, piece) { leads_on(cells, target, piece) }
  }
}

spec fn is_piece_of(cells: [Cell], target: [Int], piece: [Int]) -> Bool {
  piece.size > 0 and is_set_of(cells, piece) and every at in piece { target.has(at) }
}

spec fn leads_on(cells: [Cell], target: [Int], piece: [Int]) -> Bool {
  require is_set_of(cells, target)

  if piece.size >= target.size { return forces(cells, piece) }
  any at in target { not piece.has(at) and touches(cells[at], piece) }
}

// The candidates are new cells that touch the patch, or else the one cell that will start it.
spec fn is_frontier(cells: [Cell], members: [Int], candidates: [Int]) -> Bool {
  is_set_of(cells, candidates)
    and (if members.is_empty() { candidates.size == 1 })
    and every at in candidates {
      not members.has(at) and (members.is_empty() or touches(cells[at], members))
    }
}

// The patch is part of the target, and none of the rest has been passed over.
spec fn is_within_reach(cells: [Cell], members: [Int], candidates: [Int], target: [Int]) -> Bool {
  is_target(cells, target)
    and (every at in members { target.has(at) })
    and (any at in candidates { target.has(at) })
    and every at in target {
      at >= (members + candidates)[0]
        and if not members.has(at) and touches(cells[at], members) { candidates.has(at) }
    }
}

// Adding the first candidate that's in a target keeps that target within reach.
proof fn frontier_moves_on(
  cells: [Cell],
  members: [Int],
  candidates: [Int],
  i: Int,
  reached: [Int],
) {
  require are_linked(cells)
    and is_set_of(cells, members)
    and is_frontier(cells, members, candidates)
  require 0 <= i < candidates.size

  spec larger = members + [candidates[i]]
  spec next = candidates[i + 1..] + reached

  require reached.all_distinct(at => at)
  require every at in reached { cells[candidates[i]].links.has(at) }
  require every at in cells[candidates[i]].links {
    reached.has(at) == (at > larger[0] and not members.has(at) and not touches(cells[at], members))
  }

  claim is_frontier(cells, larger, next)
  claim every target: List<Int> {
    if is_within_reach(cells, members, candidates, target)
        and larger.size < target.size
        and target.has(candidates[i])
        and every passed in candidates[..i] { not target.has(passed) } {
      is_within_reach(cells, larger, next, target)
    }
  } by {
    prove leads_on(cells, target, larger)
    prove every at in target {
      if not larger.has(at) and touches(cells[at], larger) { next.has(at) }
    }
  }
}

// A patch that has taken in all of a target forces a flight.
proof fn a_whole_target_forces(
  cells: [Cell],
  members: [Int],
  candidates: [Int],
  larger: List<Int>,
  added: Int,
) {
  require is_set_of(cells, larger) and larger == members + [added]
  claim every target: List<Int> {
    if target.size == larger.size
        and is_within_reach(cells, members, candidates, target)
        and target.has(added) {
      forces(cells, larger)
    }
  } by {
    prove is_piece_of(cells, target, larger)
  }
}
