// Why the smallest taut lasso is joined up, and so is one that `grow` would find.
part of search

spec fn can_be_finished(survey: Survey) -> Bool {
  any answer: Stairs { is_finished_by(survey, answer) }
}

spec fn none_forces(cells: [Cell], max_size: Int) -> Bool {
  every members: List<Int> {
    if members.size <= max_size { not forces(cells, members) }
  }
}

// If a taut lasso falls into two pieces with no open flight between them, one of those is taut.
proof fn a_piece_is_taut(
  stairs: Stairs,
  answer: Stairs,
  whole: [Court],
  piece: [Court],
  rest: [Court],
) {
  require is_taut(stairs, answer, whole)
  require every walk: Walk {
    is_side(whole, walk) == (is_side(piece, walk) or is_side(rest, walk))
  }

  require every walk: Walk {
    not (stairs.is_open(walk.flight) and is_side(rest, walk) and is_side(piece, walk.reversed()))
  }

  claim is_taut(stairs, answer, piece) or is_taut(stairs, answer, rest)

  prove every walk: Walk {
    is_awaited(stairs, whole, walk)
      == (is_awaited(stairs, piece, walk) or is_awaited(stairs, rest, walk))
  }
}

// Cells that have no link between them have no open flight between them.
proof fn no_flight_between(survey: Survey, piece: [Int], rest: [Int]) {
  require is_accurate(survey) and is_set_of(survey.cells, piece) and is_set_of(survey.cells, rest)
  require every at in rest { not touches(survey.cells[at], piece) }
  claim every walk: Walk {
    if survey.stairs.is_open(walk.flight) and is_side(courts_at(survey, rest), walk) {
      not is_side(courts_at(survey, piece), walk.reversed())
    }
  } by {
    sides_of(survey, piece)
    sides_of(survey, rest)
    if rest.first_where(at => survey.courts[at].lap().has(walk)) is some(at) {
      prove every other in piece { not survey.courts[other].lap().has(walk.reversed()) } by {
        links_are_open_flights(survey, at, other)
        prove not share_an_open_flight(survey.stairs, survey.courts[at], survey.courts[other])
      }
    }
  }
}

// If a piece of it touched none of the rest, that piece or the rest would be a smaller one.
proof fn the_smallest_is_joined_up(
  survey: Survey,
  answer: Stairs,
  target: List<Int>,
  piece: List<Int>,
) {
  require is_accurate(survey) and is_finished_by(survey, answer) and forces(survey.cells, target)
  require none_forces(survey.cells, target.size - 1)
  require is_set_of(survey.cells, piece)
    and 0 < piece.size < target.size
    and every at in piece { target.has(at) }
  claim any at in target { not piece.has(at) and touches(survey.cells[at], piece) }

  rest = target.filter(at => not piece.has(at))
  prove target.has(piece[0]) and piece.has(piece[0]) and rest.size < target.size
  pigeonhole_in_range(target, at => at, 0, survey.cells.size)
  if every at in rest { not touches(survey.cells[at], piece) } {
    sides_of(survey, target)
    sides_of(survey, piece)
    sides_of(survey, rest)
    no_flight_between(survey, piece, rest)

    forcing_means_taut(survey, answer, target)
    forcing_means_taut(survey, answer, piece)
    forcing_means_taut(survey, answer, rest)
    a_piece_is_taut(
      survey.stairs,
      answer,
      courts_at(survey, target),
      courts_at(survey, piece),
      courts_at(survey, rest),
    )
  }
}

// The same cells force a flight in whichever order they're counted.
proof fn order_is_ignored(survey: Survey, answer: Stairs, target: [Int], piece: [Int]) {
  require is_accurate(survey) and is_finished_by(survey, answer) and forces(survey.cells, target)
  require is_set_of(survey.cells, piece)
    and piece.size >= target.size
    and every at in piece { target.has(at) }
  claim forces(survey.cells, piece)

  pigeonhole(piece, at => at, target)
  sides_of(survey, target)
  sides_of(survey, piece)
  prove every walk: Walk {
    is_side(courts_at(survey, target), walk) == is_side(courts_at(survey, piece), walk)
  }

  prove every walk: Walk {
    is_awaited(survey.stairs, courts_at(survey, target), walk)
      == is_awaited(survey.stairs, courts_at(survey, piece), walk)
  }

  forcing_means_taut(survey, answer, target)
  forcing_means_taut(survey, answer, piece)
}

proof fn the_smallest_is_a_target(survey: Survey, answer: Stairs, target: List<Int>) {
  require is_accurate(survey) and is_finished_by(survey, answer) and forces(survey.cells, target)
  require none_forces(survey.cells, target.size - 1)
  claim is_target(survey.cells, target)

  prove every piece: List<Int> {
    if is_piece_of(survey.cells, target, piece) { leads_on(survey.cells, target, piece) }
  } by {
    if piece.size >= target.size {
      order_is_ignored(survey, answer, target, piece)
    } else {
      the_smallest_is_joined_up(survey, answer, target, piece)
    }
  }
}

// With no smaller set that forces, and no target of this size, no set of this size forces either.
proof fn one_size_is_done(survey: Survey, size: Int) {
  require is_accurate(survey) and size > 0
  require every target: List<Int> {
    not (target.size == size and is_target(survey.cells, target))
  }

  claim if can_be_finished(survey) and none_forces(survey.cells, size - 1) {
    none_forces(survey.cells, size)
  }

  prove every answer: Stairs {
    every target: List<Int> {
      if is_finished_by(survey, answer)
          and none_forces(survey.cells, size - 1)
          and target.size == size {
        not forces(survey.cells, target)
      }
    }
  } by {
    if is_finished_by(survey, answer)
        and none_forces(survey.cells, size - 1)
        and target.size == size
        and forces(survey.cells, target) {
      the_smallest_is_a_target(survey, answer, target)
    }
  }
}

// Every lasso on the board is some set of cells.
proof fn no_lasso_is_taut(survey: Survey, answer: Stairs, max_size: Int) {
  require is_accurate(survey)
    and is_finished_by(survey, answer)
    and none_forces(survey.cells, max_size)
  claim none_is_taut(survey.plan, survey.stairs, answer, max_size)

  prove every lasso: Lasso {
    if lasso.courts.size <= max_size
        and every court in lasso.courts { survey.plan.grid.has_court(court) } {
      not is_taut(survey.stairs, answer, lasso.courts)
    }
  } by {
    members = lasso.courts.map(court => position(survey.plan, court))
    prove every i, court in lasso.courts {
      survey.courts.has(court)
        and 0 <= members[i] < survey.courts.size
        and survey.courts[members[i]] == court
    }

    forcing_means_taut(survey, answer, members)
  }
}

proof fn the_find_is_smallest(survey: Survey, members: List<Int>) {
  require is_accurate(survey) and is_set_of(survey.cells, members)
  require open_round(survey.cells, members) < 0 or forces(survey.cells, members)
  require if can_be_finished(survey) { none_forces(survey.cells, members.size - 1) }
  claim courts_at(survey, members).all_distinct(court => court)
  claim every answer: Stairs {
    if is_finished_by(survey, answer) {
      is_taut(survey.stairs, answer, courts_at(survey, members))
        and none_is_taut(survey.plan, survey.stairs, answer, members.size - 1)
    }
  } by {
    forcing_means_taut(survey, answer, members)
    no_lasso_is_taut(survey, answer, members.size - 1)
  }
}
