// Why the smallest taut lasso is joined up, and so is one that `grow` would find.
part of search

spec fn can_be_finished(board: Board) -> Bool {
  any answer: Stairs { is_finished_by(board, answer) }
}

spec fn none_forces(cells: [Cell], max_size: Int) -> Bool {
  every members: List<Int> {
    if members.size <= max_size { not forces(cells, members) }
  }
}

// If a taut lasso falls into two pieces with no open flight between them, one of those is taut.
proof fn a_piece_is_taut(
  stairs: Stairs,
  answer: Stairs,
  whole: [Court],
  piece: [Court],
  rest: [Court],
) {
  require is_taut(stairs, answer, whole)
  require every walk: Walk {
    is_side(whole, walk) == (is_side(piece, walk) or is_side(rest, walk))
  }

  require every walk: Walk {
    not (stairs.is_open(walk.flight) and is_side(rest, walk) and is_side(piece, walk.reversed()))
  }

  claim is_taut(stairs, answer, piece) or is_taut(stairs, answer, rest)

  prove every walk: Walk {
    is_awaited(stairs, whole, walk)
      == (is_awaited(stairs, piece, walk) or is_awaited(stairs, rest, walk))
  }
}

// Cells that have no link between them have no open flight between them.
proof fn no_flight_between(board: Board, piece: [Int], rest: [Int]) {
  require is_surveyed(board) and is_set_of(board.cells, piece) and is_set_of(board.cells, rest)
  require every at in rest { not touches(board.cells[at], piece) }
  claim every walk: Walk {
    if board.stairs.is_open(walk.flight) and is_side(courts_at(board, rest), walk) {
      not is_side(courts_at(board, piece), walk.reversed())
    }
  } by {
    sides_of(board, piece)
    sides_of(board, rest)
    if rest.first_where(at => board.courts[at].lap().has(walk)) is some(at) {
      prove every other in piece { not board.courts[other].lap().has(walk.reversed()) } by {
        links_are_open_flights(board, at, other)
        prove not share_an_open_flight(board.stairs, board.courts[at], board.courts[other])
      }
    }
  }
}

// If a piece of it touched none of the rest, that piece or the rest would be a smaller one.
proof fn the_smallest_is_joined_up(
  board: Board,
  answer: Stairs,
  target: List<Int>,
  piece: List<Int>,
) {
  require is_surveyed(board) and is_finished_by(board, answer) and forces(board.cells, target)
  require none_forces(board.cells, target.size - 1)
  require is_set_of(board.cells, piece)
    and 0 < piece.size < target.size
    and every at in piece { target.has(at) }
  claim any at in target { not piece.has(at) and touches(board.cells[at], piece) }

  rest = target.filter(at => not piece.has(at))
  prove target.has(piece[0]) and piece.has(piece[0]) and rest.size < target.size
  pigeonhole_in_range(target, at => at, 0, board.cells.size)
  if every at in rest { not touches(board.cells[at], piece) } {
    sides_of(board, target)
    sides_of(board, piece)
    sides_of(board, rest)
    no_flight_between(board, piece, rest)

    forcing_means_taut(board, answer, target)
    forcing_means_taut(board, answer, piece)
    forcing_means_taut(board, answer, rest)
    a_piece_is_taut(
      board.stairs,
      answer,
      courts_at(board, target),
      courts_at(board, piece),
      courts_at(board, rest),
    )
  }
}

// The same cells force a flight in whichever order they're counted.
proof fn order_is_ignored(board: Board, answer: Stairs, target: [Int], piece: [Int]) {
  require is_surveyed(board) and is_finished_by(board, answer) and forces(board.cells, target)
  require is_set_of(board.cells, piece)
    and piece.size >= target.size
    and every at in piece { target.has(at) }
  claim forces(board.cells, piece)

  pigeonhole(piece, at => at, target)
  sides_of(board, target)
  sides_of(board, piece)
  prove every walk: Walk {
    is_side(courts_at(board, target), walk) == is_side(courts_at(board, piece), walk)
  }

  prove every walk: Walk {
    is_awaited(board.stairs, courts_at(board, target), walk)
      == is_awaited(board.stairs, courts_at(board, piece), walk)
  }

  forcing_means_taut(board, answer, target)
  forcing_means_taut(board, answer, piece)
}

proof fn the_smallest_is_a_target(board: Board, answer: Stairs, target: List<Int>) {
  require is_surveyed(board) and is_finished_by(board, answer) and forces(board.cells, target)
  require none_forces(board.cells, target.size - 1)
  claim is_target(board.cells, target)

  prove every piece: List<Int> {
    if is_piece_of(board.cells, target, piece) { leads_on(board.cells, target, piece) }
  } by {
    if piece.size >= target.size {
      order_is_ignored(board, answer, target, piece)
    } else {
      the_smallest_is_joined_up(board, answer, target, piece)
    }
  }
}

// With no smaller set that forces, and no target of this size, no set of this size forces either.
proof fn one_size_is_done(board: Board, size: Int) {
  require is_surveyed(board) and size > 0
  require every target: List<Int> { not (target.size == size and is_target(board.cells, target)) }
  claim if can_be_finished(board) and none_forces(board.cells, size - 1) {
    none_forces(board.cells, size)
  }

  prove every answer: Stairs {
    every target: List<Int> {
      if is_finished_by(board, answer)
          and none_forces(board.cells, size - 1)
          and target.size == size {
        not forces(board.cells, target)
      }
    }
  } by {
    if is_finished_by(board, answer)
        and none_forces(board.cells, size - 1)
        and target.size == size
        and forces(board.cells, target) {
      the_smallest_is_a_target(board, answer, target)
    }
  }
}

// Every lasso on the board is some set of cells.
proof fn no_lasso_is_taut(board: Board, answer: Stairs, max_size: Int) {
  require is_surveyed(board)
    and is_finished_by(board, answer)
    and none_forces(board.cells, max_size)
  claim none_is_taut(board.plan, board.stairs, answer, max_size)

  prove every lasso: Lasso {
    if lasso.courts.size <= max_size
        and every court in lasso.courts { board.plan.grid.has_court(court) } {
      not is_taut(board.stairs, answer, lasso.courts)
    }
  } by {
    members = lasso.courts.map(court => position(board.plan, court))
    prove every i, court in lasso.courts {
      board.courts.has(court)
        and 0 <= members[i] < board.courts.size
        and board.courts[members[i]] == court
    }

    forcing_means_taut(board, answer, members)
  }
}

proof fn the_find_is_smallest(board: Board, members: List<Int>) {
  require is_surveyed(board) and is_set_of(board.cells, members)
  require open_round(board.cells, members) < 0 or forces(board.cells, members)
  require if can_be_finished(board) { none_forces(board.cells, members.size - 1) }
  claim courts_at(board, members).all_distinct(court => court)
  claim every answer: Stairs {
    if is_finished_by(board, answer) {
      is_taut(board.stairs, answer, courts_at(board, members))
        and none_is_taut(board.plan, board.stairs, answer, members.size - 1)
    }
  } by {
    forcing_means_taut(board, answer, members)
    no_lasso_is_taut(board, answer, members.size - 1)
  }
}
