// How each clue, mark and lasso is faring. This goes by the flights round it alone, and never by
// the answer, so it gives nothing away.
import ./deduction { choices, forced_by_lasso, is_dead_end, only_slope, tally }
import ./grid { Court, Flight, Grid, Landing, Walk }
import ./lasso { Lasso, is_on_rim }
import ./plan { Plan, is_answer }
import ./stairs { Stairs }

pub type Status = open | met | broken

// A rope is taut if it forces its open flights, and complete if it has none and adds up.
pub type Tension = slack | taut | complete | hopeless

pub fn tension_of(plan: Plan, stairs: Stairs, lasso: Lasso) -> Tension {
  require lasso.courts.all(court => plan.grid.has_court(court))
  spec figures = tally(plan, stairs, lasso)
  spec missing = figures.total - figures.gained
  claim (result == :hopeless) == (missing.abs() > figures.open.size)
  claim (result == :taut) == (choices(missing, figures.open.size) == 1)
  claim (result == :slack) == (choices(missing, figures.open.size) > 1)

  // "It all adds up" means that the whole rope is set, and gains what the clues inside come to.
  claim (result == :complete)
    == ((every walk: Walk {
      if is_on_rim(lasso.courts, walk) { not stairs.is_open(walk.flight) }
    }) and stairs.gain(lasso.rim()) == lasso.courts.sum(court => plan.clue(court)))

  // The rope is drawn taut just when the page has flights to offer.
  claim (result == :taut) == (forced_by_lasso(plan, stairs, lasso) is not none)
  claim if result == :hopeless { is_dead_end(plan, stairs) }

  sums = tally(plan, stairs, lasso)
  if sums.is_hopeless() { return :hopeless }
  if sums.open.is_empty() { return :complete }
  if only_slope(sums.missing(), sums.open.size) is none { :slack } else { :taut }
}

pub fn court_status(plan: Plan, stairs: Stairs, court: Court) -> Status {
  require plan.grid.has_court(court)
  spec open_flights = court.lap().count(walk => stairs.is_open(walk.flight))
  spec missing = plan.clue(court) - stairs.gain_round(court)
  claim (result == :met) == (open_flights == 0 and missing == 0)
  claim (result == :broken) == (missing.abs() > open_flights)

  // A player whose flights are all right is never told otherwise.
  claim if result == :broken { is_dead_end(plan, stairs) }

  lasso = Lasso.of([court])
  proof one_court(plan, stairs, lasso, court)
  match tension_of(plan, stairs, lasso) {
    :hopeless => :broken
    :complete => :met
    :slack | :taut => :open
  }
}

// The rope round a single court is that court's lap.
proof fn one_court(plan: Plan, stairs: Stairs, lasso: Lasso, court: Court) {
  require plan.grid.has_court(court), lasso.courts == [court]

  spec figures = tally(plan, stairs, lasso)
  spec open = court.lap().filter(walk => stairs.is_open(walk.flight))
  claim figures.open.size == open.size
  claim figures.total == plan.clue(court) and figures.gained == stairs.gain_round(court)

  prove every walk: Walk { is_on_rim(lasso.courts, walk) == court.lap().has(walk) }
  pigeonhole(figures.open, walk => walk, open)
  pigeonhole(open, walk => walk, figures.open)
}

pub fn mark_status(plan: Plan, stairs: Stairs, landing: Landing) -> Status {
  require plan.marks.has(landing)
  spec rise = if plan.marks[landing] == :peak { -1 } else { 1 }
  claim (result == :met) == every walk in plan.grid.exits(landing) { stairs.rise(walk) == rise }
  claim (result == :broken) == any walk in plan.grid.exits(landing) {
    not stairs.is_open(walk.flight) and stairs.rise(walk) != rise
  }

  claim if result == :broken { is_dead_end(plan, stairs) }

  slopes = plan.grid.exits(landing).map(walk => stairs.slope(walk))
  if slopes.any(slope => slope is some(set) and set != plan.marks[landing].slope) { return :broken }
  if slopes.has(none) { :open } else { :met }
}

// A player is never left with a board that's all met and yet unsolved, or told of a win while
// something on it isn't met.
pub proof fn all_met_means_solved(plan: Plan, stairs: Stairs) {
  require every court in plan.grid.courts() { court_status(plan, stairs, court) returns _ }

  spec courts_met = every court in plan.grid.courts() { court_status(plan, stairs, court) == :met }
  spec marks_met = every landing, _ in plan.marks { mark_status(plan, stairs, landing) == :met }
  claim plan.is_solved_by(stairs) == (courts_met and marks_met)

  prove every flight: Flight {
    if plan.grid.has_flight(flight) {
      any court in plan.grid.courts() {
        court.lap().has(flight.forward()) or court.lap().has(flight.backward())
      }
    }
  } by {
    flight_has_a_court(plan.grid, flight)
  }

  prove every court: Court {
    if courts_met and plan.grid.has_court(court) {
      stairs.gain_round(court) == plan.clue(court)
        and every walk in court.lap() { not stairs.is_open(walk.flight) }
    }
  } by {
    prove plan.grid.courts().has(court)
    prove court_status(plan, stairs, court) == :met
  }

  prove every flight: Flight {
    if courts_met and plan.grid.has_flight(flight) { not stairs.is_open(flight) }
  }

  prove every walk: Walk {
    if marks_met and plan.grid.has_flight(walk.flight) and plan.marks.has(walk.from()) {
      stairs.slope(walk) == plan.marks[walk.from()].slope
    }
  } by {
    prove mark_status(plan, stairs, walk.from()) == :met
    prove plan.grid.exits(walk.from()).has(walk)
  }
}

proof fn flight_has_a_court(grid: Grid, flight: Flight) {
  require grid.has_flight(flight)
  claim any court in grid.courts() {
    court.lap().has(flight.forward()) or court.lap().has(flight.backward())
  }

  spec nearest = Court {
    row: min(flight.row, grid.rows - 1),
    column: min(flight.column, grid.columns - 1),
  }

  prove grid.courts().has(nearest)
  prove nearest.lap().has(flight.forward()) or nearest.lap().has(flight.backward())
}
