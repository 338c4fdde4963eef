// Why a patch's running sums say whether its lasso is taut.
part of search

// What the search works from: the plan and stairs, and a cell that sums up each court. Only proofs
// build one.
data Survey { plan: Plan, stairs: Stairs, courts: List<Court>, cells: List<Cell> }

spec fn position(plan: Plan, court: Court) -> Int { court.row * plan.grid.columns + court.column }

spec fn open_sides(stairs: Stairs, court: Court) -> [Walk] {
  court.lap().filter(walk => stairs.is_open(walk.flight))
}

spec fn share_an_open_flight(stairs: Stairs, a: Court, b: Court) -> Bool {
  any walk in a.lap() { stairs.is_open(walk.flight) and b.lap().has(walk.reversed()) }
}

// The cell has the court's own sums, and a link to each court that shares an open flight.
spec fn describes(plan: Plan, stairs: Stairs, court: Court, cell: Cell) -> Bool {
  plan.grid.has_court(court)
    and cell.missing == plan.clue(court) - stairs.gain_round(court)
    and cell.open_flights == open_sides(stairs, court).size
    and cell.links.all_distinct(at => at)
    and (every at in cell.links {
      any other: Court { plan.grid.has_court(other) and at == position(plan, other) }
    })
    and every other: Court {
      if plan.grid.has_court(other) {
        cell.links.has(position(plan, other)) == share_an_open_flight(stairs, court, other)
      }
    }
}

// Each court of the grid is at its position, and so is the cell that describes it.
spec fn is_accurate(survey: Survey) -> Bool {
  survey.cells.size == survey.courts.size
    and (every court: Court {
      survey.courts.has(court) == survey.plan.grid.has_court(court)
    })
    and every at, court in survey.courts {
      at == position(survey.plan, court)
        and describes(survey.plan, survey.stairs, court, survey.cells[at])
    }
}

spec fn is_finished_by(survey: Survey, answer: Stairs) -> Bool {
  is_answer(survey.plan, answer) and leads_to(survey.stairs, answer)
}

spec fn courts_at(survey: Survey, members: [Int]) -> [Court] {
  require every at in members { 0 <= at < survey.courts.size }

  members.map(at => survey.courts[at])
}

// Different courts have different positions.
proof fn links_to_neighbors(plan: Plan, neighbors: [Court], links: [Int]) {
  require neighbors.all_distinct(other => other)
    and every other in neighbors { plan.grid.has_court(other) }
  require links.size == neighbors.size
    and every i, other in neighbors { links[i] == position(plan, other) }
  claim links.all_distinct(at => at)
  claim every at in links {
    any other: Court { plan.grid.has_court(other) and at == position(plan, other) }
  }

  claim every other: Court {
    if plan.grid.has_court(other) { links.has(position(plan, other)) == neighbors.has(other) }
  }
}

proof fn cells_are_linked(survey: Survey) {
  require is_accurate(survey)
  claim are_linked(survey.cells)
}

proof fn links_are_open_flights(survey: Survey, at: Int, other: Int) {
  require is_accurate(survey) and 0 <= at < survey.cells.size and 0 <= other < survey.cells.size
  claim survey.cells[at].links.has(other)
    == share_an_open_flight(survey.stairs, survey.courts[at], survey.courts[other])
}

proof fn sides_of(survey: Survey, members: [Int]) {
  require every at in members { 0 <= at < survey.courts.size }
  claim every walk: Walk {
    is_side(courts_at(survey, members), walk)
      == any at in members { survey.courts[at].lap().has(walk) }
  }
}

proof fn sides_grow(survey: Survey, members: [Int]) {
  require members.size > 0 and every at in members { 0 <= at < survey.courts.size }
  claim every walk: Walk {
    is_side(courts_at(survey, members), walk)
      == (is_side(courts_at(survey, members[..members.size - 1]), walk)
        or survey.courts[members[members.size - 1]].lap().has(walk))
  }
}

// Two courts may share a flight, but they never walk it the same way.
proof fn sides_are_unshared(courts: [Court], other: Court) {
  require not courts.has(other)
  claim every walk in other.lap() { not is_side(courts, walk) }
}

// Two courts have at most one flight between them.
proof fn one_shared_side(court: Court, other: Court, sides: [Walk]) {
  require sides.all_distinct(walk => walk) and every walk in sides { court.lap().has(walk) }
  claim sides.count(walk => other.lap().has(walk.reversed()))
    == Int(any walk in sides { other.lap().has(walk.reversed()) })

  if sides.size > 0 { one_shared_side(court, other, sides[..sides.size - 1]) }
}

proof fn count_apart(sides: [Walk], earlier: [Court], courts: [Court], other: Court) {
  require every walk in other.lap() { not is_side(earlier, walk) }
  require every walk: Walk {
    is_side(courts, walk) == (is_side(earlier, walk) or other.lap().has(walk))
  }

  claim sides.count(walk => is_side(courts, walk.reversed()))
    == sides.count(walk => is_side(earlier, walk.reversed()))
      + sides.count(walk => other.lap().has(walk.reversed()))

  if sides.size > 0 { count_apart(sides[..sides.size - 1], earlier, courts, other) }
}

proof fn one_more_shared_flight(
  stairs: Stairs,
  court: Court,
  earlier: [Court],
  courts: [Court],
  other: Court,
) {
  require not earlier.has(other)
  require every walk: Walk {
    is_side(courts, walk) == (is_side(earlier, walk) or other.lap().has(walk))
  }

  claim open_sides(stairs, court).count(walk => is_side(courts, walk.reversed()))
    == open_sides(stairs, court).count(walk => is_side(earlier, walk.reversed()))
      + Int(share_an_open_flight(stairs, court, other))

  sides_are_unshared(earlier, other)
  sides = open_sides(stairs, court)
  count_apart(sides, earlier, courts, other)
  one_shared_side(court, other, sides)
  prove (any walk in sides { other.lap().has(walk.reversed()) })
    == share_an_open_flight(stairs, court, other)
}

proof fn one_more_link(links: [Int], earlier: [Int], members: [Int], last: Int) {
  require links.all_distinct(at => at) and not earlier.has(last)
  require every at: Int { members.has(at) == (earlier.has(at) or at == last) }
  claim links.count(at => members.has(at))
    == links.count(at => earlier.has(at)) + Int(links.has(last))

  if links.size > 0 {
    one_more_link(links[..links.size - 1], earlier, members, last)
  }
}

// A cell has one link into a patch for each open flight that it shares with it.
proof fn links_are_shared_flights(survey: Survey, members: [Int], added: Int) {
  require is_accurate(survey)
    and is_set_of(survey.cells, members)
    and 0 <= added < survey.cells.size
  claim survey.cells[added].links.count(at => members.has(at))
    == open_sides(survey.stairs, survey.courts[added])
      .count(walk => is_side(courts_at(survey, members), walk.reversed()))

  last = members.last() else return
  earlier = members[..members.size - 1]
  (links, court, other) = (survey.cells[added].links, survey.courts[added], survey.courts[last])
  links_are_shared_flights(survey, earlier, added)
  prove links.all_distinct(at => at)
    and links.has(last) == share_an_open_flight(survey.stairs, court, other)
  one_more_link(links, earlier, members, last)
  one_more_shared_flight(
    survey.stairs,
    court,
    courts_at(survey, earlier),
    courts_at(survey, members),
    other,
  )
}

// Adds walks to a rim, where each cancels its own reverse.
spec fn joined(rim: [Walk], walks: [Walk]) -> [Walk] {
  last = walks.last() else return rim
  kept = joined(rim, walks[..walks.size - 1])
  if kept.find(last.reversed()) is some(twin) { kept.without(twin) } else { kept + [last] }
}

// Each pair that cancels takes two from the count, and nothing from the gain.
proof fn joining(answer: Stairs, rim: [Walk], walks: [Walk]) {
  require rim.all_distinct(walk => walk) and walks.all_distinct(walk => walk)
  require every walk in walks { not rim.has(walk) and not walks.has(walk.reversed()) }

  spec both = joined(rim, walks)
  claim both.all_distinct(walk => walk)
  claim every walk: Walk {
    both.has(walk)
      == ((rim.has(walk) and not walks.has(walk.reversed()))
        or (walks.has(walk) and not rim.has(walk.reversed())))
  }

  claim both.size == rim.size + walks.size - 2 * walks.count(walk => rim.has(walk.reversed()))
  claim both.sum(walk => answer.rise(walk))
    == rim.sum(walk => answer.rise(walk)) + walks.sum(walk => answer.rise(walk))

  if walks.size > 0 { joining(answer, rim, walks[..walks.size - 1]) }
}

// The open flights on a patch's rope, built up a court at a time as the search's sums are.
spec fn open_rim(survey: Survey, members: [Int]) -> [Walk] {
  require every at in members { 0 <= at < survey.courts.size }

  last = members.last() else return []
  joined(
    open_rim(survey, members[..members.size - 1]),
    open_sides(survey.stairs, survey.courts[last]),
  )
}

// A patch's running sums are the number of its rope's open flights, and their gain in the answer.
proof fn sums_are_the_rims(survey: Survey, answer: Stairs, members: [Int]) {
  require is_accurate(survey)
    and is_finished_by(survey, answer)
    and is_set_of(survey.cells, members)

  spec rim = open_rim(survey, members)
  claim rim.all_distinct(walk => walk)
  claim every walk: Walk {
    rim.has(walk) == is_awaited(survey.stairs, courts_at(survey, members), walk)
  }

  claim rim.size == open_round(survey.cells, members)
  claim rim.sum(walk => answer.rise(walk)) == missing_from(survey.cells, members)

  last = members.last() else return
  earlier = members[..members.size - 1]
  court = survey.courts[last]
  sums_are_the_rims(survey, answer, earlier)
  sides = open_sides(survey.stairs, court)
  sides_grow(survey, members)
  prove not courts_at(survey, earlier).has(court)
  sides_are_unshared(courts_at(survey, earlier), court)
  prove every walk: Walk {
    sides.has(walk) == (court.lap().has(walk) and survey.stairs.is_open(walk.flight))
  }

  prove every walk in court.lap() { not court.lap().has(walk.reversed()) }
  joining(answer, open_rim(survey, earlier), sides)
  links_are_shared_flights(survey, earlier, last)
  count_same(
    sides,
    walk => open_rim(survey, earlier).has(walk.reversed()),
    walk => is_side(courts_at(survey, earlier), walk.reversed()),
  )
  gain_splits(survey.stairs, answer, court.lap())
}

proof fn forcing_means_taut(survey: Survey, answer: Stairs, members: [Int]) {
  require is_accurate(survey)
    and is_finished_by(survey, answer)
    and is_set_of(survey.cells, members)
  claim forces(survey.cells, members) == is_taut(survey.stairs, answer, courts_at(survey, members))
  claim open_round(survey.cells, members) >= 0

  sums_are_the_rims(survey, answer, members)
  taut_means_one_choice(
    survey.stairs,
    answer,
    courts_at(survey, members),
    open_rim(survey, members),
  )
}
