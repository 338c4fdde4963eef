// The solver, and the puzzles that it vouches for.
import ./board { Board, is_misjotted, keeps_jottings }
import ./deduction {
  Move, forced_by_lasso, forced_by_mark, is_awaited, is_forced, is_played, is_taut,
  is_unfinished_mark, leads_to, obey_mark, play,
}
import ./grid { Flight, Landing }
import ./lasso { Lasso }
import ./plan { Plan, is_answer }
import ./search { none_is_taut, smallest_forcing_lasso }
import ./stairs { Stairs }
import ./verdict { verdict_of }

// The solver looks no further than lassos of this many courts.
pub const largest_lasso = 6

pub type Reason = mark(Landing) | lasso(Lasso)
pub data Deduction { reason: Reason, move: Move }

// The page shows a hint's reason, and works the move out again from that, so the two have to agree.
pub spec fn is_explained(plan: Plan, stairs: Stairs, deduction: Deduction) -> Bool {
  match deduction.reason {
    :mark(landing) => forced_by_mark(plan, stairs, landing) == deduction.move
    :lasso(lasso) => lasso.courts.all(court => plan.grid.has_court(court))
      and forced_by_lasso(plan, stairs, lasso) == deduction.move
  }
}

// A plan that has exactly one answer.
pub type Puzzle {
  pub readonly plan: Plan,
  pub readonly answer: Stairs,

  // How many courts were in each lasso that the solver used, which is a measure of difficulty.
  pub readonly lasso_sizes: List<Int>,
}
  claim is_answer(@plan, @answer)
  claim every other: Stairs {
    if is_answer(@plan, other) { leads_to(@answer, other) }
  }
  // It needs no guessing, whichever right flights a player has set and in whatever order.
  claim every stairs: Stairs {
    if leads_to(stairs, @answer) {
      leads_to(@answer, stairs) or has_a_way_on(@plan, stairs, @answer)
    }
  }

// A mark has an open flight, or some lasso that's small enough for a hint is taut.
pub spec fn has_a_way_on(plan: Plan, stairs: Stairs, answer: Stairs) -> Bool {
  (any landing: Landing { is_unfinished_mark(plan, stairs, landing) })
    or not none_is_taut(plan, stairs, answer, largest_lasso)
}

// Returns none if the plan has no answer, has several, or needs too large a lasso.
pub fn Puzzle.solve(take plan: Plan, max_courts: Int = largest_lasso) -> Puzzle? {
  require max_courts <= largest_lasso
  claim if result is some(puzzle) { identical(puzzle.plan, plan) }

  var stairs = Stairs {}, lasso_sizes = List<Int>()
  while next_deduction(plan, stairs, max_courts) is some(deduction) {
    // Every answer has all that's been set so far, which is why there can't be two.
    invariant every other: Stairs {
      if is_answer(plan, other) { leads_to(stairs, other) }
    }

    // A player who lacks any of it can make the first of these deductions that they haven't yet.
    invariant every answer: Stairs {
      every built: Stairs {
        if is_answer(plan, answer) and leads_to(built, answer) {
          leads_to(stairs, built) or has_a_way_on(plan, built, answer)
        }
      }
    }

    prove every answer: Stairs {
      every built: Stairs {
        if is_answer(plan, answer) and leads_to(built, answer) and leads_to(stairs, built) {
          has_a_way_on(plan, built, answer)
            or every walk in deduction.move.walks { built.slope(walk) == deduction.move.slope }
        }
      }
    } by {
      a_reason_lasts(plan, stairs, deduction, built, answer)
    }

    if deduction.reason is :lasso(lasso) { lasso_sizes.push(lasso.courts.size) }
    play(edit stairs, deduction.move)
  }

  if plan.is_solved_by(stairs) { Puzzle { plan, answer: stairs, lasso_sizes } } else { none }
}

// More right flights never spoil a reason: it holds for as long as any of its move is left to make.
proof fn a_reason_lasts(
  plan: Plan,
  stairs: Stairs,
  deduction: Deduction,
  built: Stairs,
  answer: Stairs,
) {
  require is_answer(plan, answer) and leads_to(built, answer) and leads_to(stairs, built)
  require is_forced(plan, stairs, deduction.move) and is_explained(plan, stairs, deduction)
  require if deduction.reason is :lasso(lasso) { lasso.courts.size <= largest_lasso }
  claim has_a_way_on(plan, built, answer)
    or every walk in deduction.move.walks { built.slope(walk) == deduction.move.slope }

  prove leads_to(stairs, answer)

  left = deduction.move.walks.first_where(walk => built.is_open(walk.flight)) else return
  match deduction.reason {
    :mark(landing) => prove is_unfinished_mark(plan, built, landing)
    :lasso(lasso) => {
      prove is_taut(stairs, answer, lasso.courts) and is_awaited(built, lasso.courts, left)
      prove is_taut(built, answer, lasso.courts)
    }
  }
}

// A mark needs no sums at all, so marks come before even the smallest lasso.
pub fn next_deduction(plan: Plan, stairs: Stairs, max_courts: Int) -> Deduction? {
  claim if result is some(deduction) {
    is_forced(plan, stairs, deduction.move) and is_explained(plan, stairs, deduction)
  }

  claim (result is some(Deduction { reason: :mark(_), .. }))
    == any landing: Landing { is_unfinished_mark(plan, stairs, landing) }

  claim every answer: Stairs {
    if is_answer(plan, answer) and leads_to(stairs, answer) {
      match result {
        some(Deduction { reason: :lasso(lasso), .. }) =>
          none_is_taut(plan, stairs, answer, lasso.courts.size - 1)
        some(_) => true
        none => none_is_taut(plan, stairs, answer, max_courts)
      }
    }
  }

  claim if result is some(Deduction { reason: :lasso(lasso), .. }) {
    lasso.courts.size <= max_courts
  }

  for landing, _ in plan.marks {
    if forced_by_mark(plan, stairs, landing) is some(move) {
      return Deduction { reason: :mark(landing), move }
    }
  }

  lasso = try smallest_forcing_lasso(plan, stairs, max_courts)
  move = try forced_by_lasso(plan, stairs, lasso)
  Deduction { reason: :lasso(lasso), move }
}

pub type Hint = mistake(Flight) | wrong_jotting(Flight) | deduction(Deduction)

// Reasoning from a wrong flight or jotting would only mislead, so those are pointed out first.
// Marks and lassos go by the set flights alone.
pub fn Puzzle.hint(self, board: Board) -> Hint? {
  spec stairs = board.stairs

  // There's always a hint, until the stairs are the answer.
  claim (result is none) == (leads_to(stairs, @answer) and leads_to(@answer, stairs))
  claim if result is some(:mistake(flight)) {
    not stairs.is_open(flight) and stairs.slopes.get(flight) != @answer.slopes.get(flight)
  }

  claim (result is some(:mistake(_))) == not leads_to(stairs, @answer)

  // A wrong jotting that shows is next, and a right or a hidden one is never blamed.
  claim (result is some(:wrong_jotting(_)))
    == (leads_to(stairs, @answer) and not keeps_jottings(board, @answer))
  claim if result is some(:wrong_jotting(flight)) { is_misjotted(board, @answer, flight) }

  // Any other hint is given only if all is right so far, and taking it keeps all right.
  claim if result is some(:deduction(deduction)) {
    leads_to(stairs, @answer)
      and keeps_jottings(board, @answer)
      and is_forced(@plan, stairs, deduction.move)
      and is_explained(@plan, stairs, deduction)
      and every walk in deduction.move.walks { @answer.slope(walk) == deduction.move.slope }
  }

  claim if leads_to(stairs, @answer) and keeps_jottings(board, @answer) {
    (result is some(:deduction(Deduction { reason: :mark(_), .. })))
      == any landing: Landing { is_unfinished_mark(@plan, stairs, landing) }
  }

  // "No smaller lasso than this one forces a flight", whichever courts the player might choose.
  claim if result is some(:deduction(Deduction { reason: :lasso(thrown), .. })) {
    every other: Lasso {
      if other.courts.all(court => @plan.grid.has_court(court))
          and forced_by_lasso(@plan, stairs, other) returns some(_) {
        thrown.courts.size <= other.courts.size
      }
    }
  }

  for flight, slope in board.stairs.slopes {
    if @answer.slopes.get(flight) != slope { return :mistake(flight) }
  }

  for flight, slope in board.ruled_out.slopes {
    if board.stairs.is_open(flight) and @answer.slopes.get(flight) == slope {
      return :wrong_jotting(flight)
    }
  }

  :deduction(try next_deduction(@plan, board.stairs, largest_lasso))
}

// Whoever presses a hint's button gets the hint's move, and is then nearer to the answer. These are
// the calls that game.stet makes, which go by the reason alone. Only the prover uses this.
pub fn taking_a_hint_helps(puzzle: Puzzle, board: Board) -> ProofOnly<Bool> {
  claim result

  stairs = board.stairs
  :deduction(deduction) =
    (puzzle.hint(board) else return proof_only(true)) else return proof_only(true)
  var after = copy stairs
  match deduction.reason {
    :mark(landing) => obey_mark(puzzle.plan, edit after, landing)
    :lasso(lasso) => {
      offered = verdict_of(puzzle.plan, board, lasso).offered()
      prove is_played(Stairs {}, deduction.move, offered) and leads_to(offered, puzzle.answer)
      after.set_all(offered)
      prove is_played(stairs, deduction.move, after)
      prove leads_to(stairs, after)
      prove leads_to(after, puzzle.answer)
    }
  }

  proof_only(
    is_played(stairs, deduction.move, after)
      and leads_to(stairs, after)
      and leads_to(after, puzzle.answer)
      and any flight: Flight { stairs.is_open(flight) and not after.is_open(flight) }
  )
}
