// How each clue, mark and lasso is faring. This goes by the flights round it alone, and never by
// the answer, so it gives nothing away.
import ./deduction { is_dead_end, only_slope, tally }
import ./grid { Court, Landing }
import ./lasso { Lasso }
import ./plan { Plan }
import ./stairs { Stairs }

pub type Status = open | met | broken

// A rope is taut if it forces its open flights, and complete if it has none and adds up.
pub type Tension = slack | taut | complete | hopeless

pub fn tension_of(plan: Plan, stairs: Stairs, lasso: Lasso) -> Tension {
  claim if result == :hopeless { is_dead_end(plan, stairs) }

  sums = tally(plan, stairs, lasso)
  if sums.is_hopeless() { return :hopeless }
  if sums.open.is_empty() { return :complete }
  if only_slope(sums.missing(), sums.open.size) is none { :slack } else { :taut }
}

pub fn court_status(plan: Plan, stairs: Stairs, court: Court) -> Status {
  // A player whose flights are all right is never told otherwise.
  claim if result == :broken { is_dead_end(plan, stairs) }

  match tension_of(plan, stairs, Lasso.of([court])) {
    :hopeless => :broken
    :complete => :met
    :slack | :taut => :open
  }
}

pub fn mark_status(plan: Plan, stairs: Stairs, landing: Landing) -> Status {
  claim if result == :broken { is_dead_end(plan, stairs) }

  slopes = plan.grid.exits(landing).map(walk => stairs.slope(walk))
  if slopes.any(slope => slope is some(set) and set != plan.marks[landing].slope) { return :broken }
  if slopes.has(none) { :open } else { :met }
}
