// The two ways to be sure of a flight: a marked landing, and a lasso that leaves no slack.
import ./grid { Court, Flight, Landing, Walk }
import ./lasso { Lasso, is_on_rim }
import ./plan { Plan, is_answer }
import ./stairs { Slope, Stairs }

// Some flights to set, each so that walking it this way meets the slope.
pub data Move { walks: List<Walk>, slope: Slope }

// The answer has every flight that these stairs have, at the same slope.
pub spec fn leads_to(stairs: Stairs, answer: Stairs) -> Bool {
  every flight: Flight {
    stairs.is_open(flight) or stairs.slopes.get(flight) == answer.slopes.get(flight)
  }
}

// No answer can be reached from these stairs without changing one of them.
pub spec fn is_dead_end(plan: Plan, stairs: Stairs) -> Bool {
  every answer: Stairs { not (is_answer(plan, answer) and leads_to(stairs, answer)) }
}

// The move sets open flights only, and there's no way to finish these stairs without it.
pub spec fn is_forced(plan: Plan, stairs: Stairs, move: Move) -> Bool {
  move.walks.size > 0
    and (every walk in move.walks { stairs.is_open(walk.flight) })
    and every answer: Stairs {
      if is_answer(plan, answer) and leads_to(stairs, answer) {
        every walk in move.walks { answer.slope(walk) == move.slope }
      }
    }
}

// A lasso's sums: what its clues add up to, what the flights that are set on its rim have gained,
// and the ones that are still open.
pub data Tally { total: Int, gained: Int, open: List<Walk> }

pub fn Tally.missing(self) -> Int {
  claim @gained + result == @total

  @total - @gained
}

// The open flights can't make up the difference, even if they all go the same way.
pub fn Tally.is_hopeless(self) -> Bool { @missing().abs() > @open.size }

// If one of the open flights takes this slope, the others can still make up what's missing.
pub spec fn is_choice(slope: Slope, missing: Int, open_flights: Int) -> Bool {
  (missing - slope.rise).abs() <= open_flights - 1
}

pub spec fn choices(missing: Int, open_flights: Int) -> Int {
  Int(is_choice(:up, missing, open_flights))
    + Int(is_choice(:down, missing, open_flights))
    + Int(is_choice(:level, missing, open_flights))
}

// The slope that every open flight has to take, if there's no choice.
pub fn only_slope(missing: Int, open_flights: Int) -> Slope? {
  claim if open_flights >= 0 {
    (result is not none) == (choices(missing, open_flights) == 1)
  }

  if open_flights == 0 { return none }
  if missing == open_flights { return :up }
  if missing == -open_flights { return :down }
  if missing == 0 and open_flights == 1 { return :level }
  none
}

pub fn tally(plan: Plan, stairs: Stairs, lasso: Lasso) -> Tally {
  require lasso.courts.all(court => plan.grid.has_court(court))

  // The page shows each of the three by itself.
  claim result.total == lasso.courts.sum(court => plan.clues[court.row][court.column])
  claim result.gained == stairs.gain(lasso.rim())
  claim result.gained == lasso.courts.sum(court => stairs.gain_round(court))
  claim every walk: Walk {
    result.open.has(walk) == is_awaited(stairs, lasso.courts, walk)
  }

  claim result.open.all_distinct(walk => walk)
  claim every walk in result.open { stairs.is_open(walk.flight) }

  // In any answer, the open flights gain exactly what's missing.
  claim every answer: Stairs {
    if is_answer(plan, answer) and leads_to(stairs, answer) {
      answer.gain(result.open) == result.total - result.gained
    }
  }

  rim = lasso.rim()

  prove every answer: Stairs {
    if leads_to(stairs, answer) {
      answer.gain(rim)
        == stairs.gain(rim) + answer.gain(rim.filter(walk => stairs.is_open(walk.flight)))
    }
  } by {
    if leads_to(stairs, answer) { gain_splits(stairs, answer, rim) }
  }

  Tally {
    total: lasso.courts.sum(court => plan.clue(court)),
    gained: stairs.gain(rim),
    open: rim.filter(walk => stairs.is_open(walk.flight)),
  }
}

// What an answer gains is what the set flights gain already, and what it adds on the open ones.
pub proof fn gain_splits(stairs: Stairs, answer: Stairs, walks: [Walk]) {
  require leads_to(stairs, answer)
  claim answer.gain(walks)
    == stairs.gain(walks) + answer.gain(walks.filter(walk => stairs.is_open(walk.flight)))

  if walks.size > 0 { gain_splits(stairs, answer, walks[..walks.size - 1]) }
}

// What makes a rope taut, in terms of the answer and without any sums: it has just one open flight,
// or else its open flights all climb or all descend.
pub spec fn is_taut(stairs: Stairs, answer: Stairs, courts: [Court]) -> Bool {
  (any walk: Walk { is_awaited(stairs, courts, walk) }) and every a: Walk {
    every b: Walk {
      if is_awaited(stairs, courts, a) and is_awaited(stairs, courts, b) {
        go_together(answer, a, b)
      }
    }
  }
}

pub spec fn is_awaited(stairs: Stairs, courts: [Court], walk: Walk) -> Bool {
  is_on_rim(courts, walk) and stairs.is_open(walk.flight)
}

pub spec fn go_together(answer: Stairs, a: Walk, b: Walk) -> Bool {
  a == b or (answer.rise(a) == answer.rise(b) and answer.rise(a) != 0)
}

pub proof fn taut_means_one_choice(stairs: Stairs, answer: Stairs, courts: [Court], open: [Walk]) {
  require open.all_distinct(walk => walk)
  require every walk: Walk { open.has(walk) == is_awaited(stairs, courts, walk) }
  claim is_taut(stairs, answer, courts)
    == (choices(open.sum(walk => answer.rise(walk)), open.size) == 1)

  spec gain = open.sum(walk => answer.rise(walk))
  prove -open.size <= gain <= open.size
  prove (gain == open.size) == every walk in open { answer.rise(walk) == 1 }
  prove (gain == -open.size) == every walk in open { answer.rise(walk) == -1 }
  if open.size > 0 { prove is_awaited(stairs, courts, open[0]) }
  if open.size > 1 {
    prove is_awaited(stairs, courts, open[1]) and open[0] != open[1]
  }
}

pub fn forced_by_lasso(plan: Plan, stairs: Stairs, lasso: Lasso) -> Move? {
  require lasso.courts.all(court => plan.grid.has_court(court))
  claim if result is some(move) { is_forced(plan, stairs, move) }

  // The move is all of the rope's open flights, and each is walked the way that the rope goes.
  claim if result is some(move) { move.walks == tally(plan, stairs, lasso).open }

  claim every answer: Stairs {
    if is_answer(plan, answer) and leads_to(stairs, answer) {
      (result is not none) == is_taut(stairs, answer, lasso.courts)
    }
  }

  sums = tally(plan, stairs, lasso)
  prove every answer: Stairs {
    is_taut(stairs, answer, lasso.courts)
      == (choices(sums.open.sum(walk => answer.rise(walk)), sums.open.size) == 1)
  } by {
    taut_means_one_choice(stairs, answer, lasso.courts, sums.open)
  }

  slope = try only_slope(sums.missing(), sums.open.size)
  Move { walks: sums.open, slope }
}

pub spec fn is_unfinished_mark(plan: Plan, stairs: Stairs, landing: Landing) -> Bool {
  plan.marks.has(landing) and any walk: Walk {
    plan.grid.has_flight(walk.flight) and walk.from() == landing and stairs.is_open(walk.flight)
  }
}

pub fn forced_by_mark(plan: Plan, stairs: Stairs, landing: Landing) -> Move? {
  claim if result is some(move) { is_forced(plan, stairs, move) }
  claim (result is not none) == is_unfinished_mark(plan, stairs, landing)

  // The move is all of the mark's open flights, as they leave it.
  claim if result is some(move) {
    move.slope == plan.marks[landing].slope and every walk: Walk {
      move.walks.has(walk)
        == (plan.grid.has_flight(walk.flight)
          and walk.from() == landing
          and stairs.is_open(walk.flight))
    }
  }

  mark = try plan.marks.get(landing)
  walks = plan.grid.exits(landing).filter(walk => stairs.is_open(walk.flight))
  if walks.is_empty() { none } else { Move { walks, slope: mark.slope } }
}

// Sets all of a marked landing's flights, including any that were set the wrong way.
pub fn obey_mark(plan: Plan, edit stairs: Stairs, landing: Landing) {
  claim every walk: Walk {
    if plan.marks.has(landing) and plan.grid.has_flight(walk.flight) and walk.from() == landing {
      stairs.slope(walk) == plan.marks[landing].slope
    }
  }

  claim every flight: Flight {
    (plan.marks.has(landing)
        and plan.grid.has_flight(flight)
        and (flight.start() == landing or flight.end() == landing))
      or stairs.slopes.get(flight) == (old stairs).slopes.get(flight)
  }

  play(edit stairs, forced_by_mark(plan, Stairs {}, landing) else return)
}

// The stairs have changed by this move, and in no other way.
pub spec fn is_played(before: Stairs, move: Move, after: Stairs) -> Bool {
  (every walk in move.walks { after.slope(walk) == move.slope }) and every flight: Flight {
    move.walks.has(flight.forward())
      or move.walks.has(flight.backward())
      or after.slopes.get(flight) == before.slopes.get(flight)
  }
}

pub fn play(edit stairs: Stairs, move: Move) {
  claim if every walk in move.walks { not move.walks.has(walk.reversed()) } {
    is_played(old stairs, move, stairs)
  }

  // An answer that has the stairs and the move still has the stairs afterward.
  claim every answer: Stairs {
    if leads_to(old stairs, answer)
        and every walk in move.walks { answer.slope(walk) == move.slope } {
      leads_to(stairs, answer)
    }
  }

  for walk in move.walks { stairs.set(walk, move.slope) }
}
