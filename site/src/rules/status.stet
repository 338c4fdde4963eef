// How each clue and mark is faring. This goes by the flights round it alone, and never by the
// answer, so it gives nothing away.
import ./deduction { tally }
import ./grid { Court, Landing }
import ./lasso { Lasso }
import ./plan { Plan }
import ./stairs { Stairs }

pub type Status = open | met | broken

pub fn court_status(plan: Plan, stairs: Stairs, court: Court) -> Status {
  sums = tally(plan, stairs, Lasso.of([court]))
  if sums.is_hopeless() { :broken } else if sums.open.is_empty() { :met } else { :open }
}

pub fn mark_status(plan: Plan, stairs: Stairs, landing: Landing) -> Status {
  slopes = plan.grid.exits(landing).map(walk => stairs.slope(walk))
  if slopes.any(slope => slope is some(set) and set != plan.marks[landing].slope) { return :broken }
  if slopes.has(none) { :open } else { :met }
}
