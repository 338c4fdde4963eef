// Why a patch's running sums say whether its lasso is taut.
part of search

// What the search works from. Only proofs build one.
data Board { plan: Plan, stairs: Stairs, courts: List<Court>, cells: List<Cell> }

spec fn position(plan: Plan, court: Court) -> Int { court.row * plan.grid.columns + court.column }

spec fn open_sides(stairs: Stairs, court: Court) -> [Walk] {
  court.lap().filter(walk => stairs.is_open(walk.flight))
}

spec fn share_an_open_flight(stairs: Stairs, a: Court, b: Court) -> Bool {
  any walk in a.lap() { stairs.is_open(walk.flight) and b.lap().has(walk.reversed()) }
}

// The cell has the court's own sums, and a link to each court that shares an open flight.
spec fn describes(plan: Plan, stairs: Stairs, court: Court, cell: Cell) -> Bool {
  plan.grid.has_court(court)
    and cell.missing == plan.clue(court) - stairs.gain_round(court)
    and cell.open_flights == open_sides(stairs, court).size
    and cell.links.all_distinct(at => at)
    and (every at in cell.links {
      any other: Court { plan.grid.has_court(other) and at == position(plan, other) }
    })
    and every other: Court {
      if plan.grid.has_court(other) {
        cell.links.has(position(plan, other)) == share_an_open_flight(stairs, court, other)
      }
    }
}

// Each court of the grid is at its position, and so is the cell that describes it.
spec fn is_surveyed(board: Board) -> Bool {
  board.cells.size == board.courts.size
    and (every court: Court { board.courts.has(court) == board.plan.grid.has_court(court) })
    and every at, court in board.courts {
      at == position(board.plan, court)
        and describes(board.plan, board.stairs, court, board.cells[at])
    }
}

spec fn is_finished_by(board: Board, answer: Stairs) -> Bool {
  is_answer(board.plan, answer) and leads_to(board.stairs, answer)
}

spec fn courts_at(board: Board, members: [Int]) -> [Court] {
  require every at in members { 0 <= at < board.courts.size }

  members.map(at => board.courts[at])
}

// Different courts have different positions.
proof fn links_to_neighbors(plan: Plan, neighbors: [Court], links: [Int]) {
  require neighbors.all_distinct(other => other)
    and every other in neighbors { plan.grid.has_court(other) }
  require links.size == neighbors.size
    and every i, other in neighbors { links[i] == position(plan, other) }
  claim links.all_distinct(at => at)
  claim every at in links {
    any other: Court { plan.grid.has_court(other) and at == position(plan, other) }
  }

  claim every other: Court {
    if plan.grid.has_court(other) { links.has(position(plan, other)) == neighbors.has(other) }
  }
}

proof fn cells_are_linked(board: Board) {
  require is_surveyed(board)
  claim are_linked(board.cells)
}

proof fn links_are_open_flights(board: Board, at: Int, other: Int) {
  require is_surveyed(board) and 0 <= at < board.cells.size and 0 <= other < board.cells.size
  claim board.cells[at].links.has(other)
    == share_an_open_flight(board.stairs, board.courts[at], board.courts[other])
}

proof fn sides_of(board: Board, members: [Int]) {
  require every at in members { 0 <= at < board.courts.size }
  claim every walk: Walk {
    is_side(courts_at(board, members), walk)
      == any at in members { board.courts[at].lap().has(walk) }
  }
}

proof fn sides_grow(board: Board, members: [Int]) {
  require members.size > 0 and every at in members { 0 <= at < board.courts.size }
  claim every walk: Walk {
    is_side(courts_at(board, members), walk)
      == (is_side(courts_at(board, members[..members.size - 1]), walk)
        or board.courts[members[members.size - 1]].lap().has(walk))
  }
}

// Two courts may share a flight, but they never walk it the same way.
proof fn sides_are_unshared(courts: [Court], other: Court) {
  require not courts.has(other)
  claim every walk in other.lap() { not is_side(courts, walk) }
}

// Two courts have at most one flight between them.
proof fn one_shared_side(court: Court, other: Court, sides: [Walk]) {
  require sides.all_distinct(walk => walk) and every walk in sides { court.lap().has(walk) }
  claim sides.count(walk => other.lap().has(walk.reversed()))
    == Int(any walk in sides { other.lap().has(walk.reversed()) })

  if sides.size > 0 { one_shared_side(court, other, sides[..sides.size - 1]) }
}

proof fn count_apart(sides: [Walk], earlier: [Court], courts: [Court], other: Court) {
  require every walk in other.lap() { not is_side(earlier, walk) }
  require every walk: Walk {
    is_side(courts, walk) == (is_side(earlier, walk) or other.lap().has(walk))
  }

  claim sides.count(walk => is_side(courts, walk.reversed()))
    == sides.count(walk => is_side(earlier, walk.reversed()))
      + sides.count(walk => other.lap().has(walk.reversed()))

  if sides.size > 0 { count_apart(sides[..sides.size - 1], earlier, courts, other) }
}

proof fn one_more_shared_flight(
  stairs: Stairs,
  court: Court,
  earlier: [Court],
  courts: [Court],
  other: Court,
) {
  require not earlier.has(other)
  require every walk: Walk {
    is_side(courts, walk) == (is_side(earlier, walk) or other.lap().has(walk))
  }

  claim open_sides(stairs, court).count(walk => is_side(courts, walk.reversed()))
    == open_sides(stairs, court).count(walk => is_side(earlier, walk.reversed()))
      + Int(share_an_open_flight(stairs, court, other))

  sides_are_unshared(earlier, other)
  sides = open_sides(stairs, court)
  count_apart(sides, earlier, courts, other)
  one_shared_side(court, other, sides)
  prove (any walk in sides { other.lap().has(walk.reversed()) })
    == share_an_open_flight(stairs, court, other)
}

proof fn one_more_link(links: [Int], earlier: [Int], members: [Int], last: Int) {
  require links.all_distinct(at => at) and not earlier.has(last)
  require every at: Int { members.has(at) == (earlier.has(at) or at == last) }
  claim links.count(at => members.has(at))
    == links.count(at => earlier.has(at)) + Int(links.has(last))

  if links.size > 0 {
    one_more_link(links[..links.size - 1], earlier, members, last)
  }
}

// A cell has one link into a patch for each open flight that it shares with it.
proof fn links_are_shared_flights(board: Board, members: [Int], added: Int) {
  require is_surveyed(board) and is_set_of(board.cells, members) and 0 <= added < board.cells.size
  claim board.cells[added].links.count(at => members.has(at))
    == open_sides(board.stairs, board.courts[added])
      .count(walk => is_side(courts_at(board, members), walk.reversed()))

  last = members.last() else return
  earlier = members[..members.size - 1]
  (links, court, other) = (board.cells[added].links, board.courts[added], board.courts[last])
  links_are_shared_flights(board, earlier, added)
  prove links.all_distinct(at => at)
    and links.has(last) == share_an_open_flight(board.stairs, court, other)
  one_more_link(links, earlier, members, last)
  one_more_shared_flight(
    board.stairs,
    court,
    courts_at(board, earlier),
    courts_at(board, members),
    other,
  )
}

// Adds walks to a rim, where each cancels its own reverse.
spec fn joined(rim: [Walk], walks: [Walk]) -> [Walk] {
  last = walks.last() else return rim
  kept = joined(rim, walks[..walks.size - 1])
  if kept.find(last.reversed()) is some(twin) { kept.without(twin) } else { kept + [last] }
}

// Each pair that cancels takes two from the count, and nothing from the gain.
proof fn joining(answer: Stairs, rim: [Walk], walks: [Walk]) {
  require rim.all_distinct(walk => walk) and walks.all_distinct(walk => walk)
  require every walk in walks { not rim.has(walk) and not walks.has(walk.reversed()) }

  spec both = joined(rim, walks)
  claim both.all_distinct(walk => walk)
  claim every walk: Walk {
    both.has(walk)
      == ((rim.has(walk) and not walks.has(walk.reversed()))
        or (walks.has(walk) and not rim.has(walk.reversed())))
  }

  claim both.size == rim.size + walks.size - 2 * walks.count(walk => rim.has(walk.reversed()))
  claim both.sum(walk => answer.rise(walk))
    == rim.sum(walk => answer.rise(walk)) + walks.sum(walk => answer.rise(walk))

  if walks.size > 0 { joining(answer, rim, walks[..walks.size - 1]) }
}

// The open flights on a patch's rope, built up a court at a time as the search's sums are.
spec fn open_rim(board: Board, members: [Int]) -> [Walk] {
  require every at in members { 0 <= at < board.courts.size }

  last = members.last() else return []
  joined(open_rim(board, members[..members.size - 1]), open_sides(board.stairs, board.courts[last]))
}

// A patch's running sums are the number of its rope's open flights, and their gain in the answer.
proof fn sums_are_the_rims(board: Board, answer: Stairs, members: [Int]) {
  require is_surveyed(board) and is_finished_by(board, answer) and is_set_of(board.cells, members)

  spec rim = open_rim(board, members)
  claim rim.all_distinct(walk => walk)
  claim every walk: Walk {
    rim.has(walk) == is_awaited(board.stairs, courts_at(board, members), walk)
  }

  claim rim.size == open_round(board.cells, members)
  claim rim.sum(walk => answer.rise(walk)) == missing_from(board.cells, members)

  last = members.last() else return
  earlier = members[..members.size - 1]
  court = board.courts[last]
  sums_are_the_rims(board, answer, earlier)
  sides = open_sides(board.stairs, court)
  sides_grow(board, members)
  prove not courts_at(board, earlier).has(court)
  sides_are_unshared(courts_at(board, earlier), court)
  prove every walk: Walk {
    sides.has(walk) == (court.lap().has(walk) and board.stairs.is_open(walk.flight))
  }

  prove every walk in court.lap() { not court.lap().has(walk.reversed()) }
  joining(answer, open_rim(board, earlier), sides)
  links_are_shared_flights(board, earlier, last)
  count_same(
    sides,
    walk => open_rim(board, earlier).has(walk.reversed()),
    walk => is_side(courts_at(board, earlier), walk.reversed()),
  )
  gain_splits(board.stairs, answer, court.lap())
}

proof fn forcing_means_taut(board: Board, answer: Stairs, members: [Int]) {
  require is_surveyed(board) and is_finished_by(board, answer) and is_set_of(board.cells, members)
  claim forces(board.cells, members) == is_taut(board.stairs, answer, courts_at(board, members))
  claim open_round(board.cells, members) >= 0

  sums_are_the_rims(board, answer, members)
  taut_means_one_choice(board.stairs, answer, courts_at(board, members), open_rim(board, members))
}
