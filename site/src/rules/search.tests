import random
import ./deduction { forced_by_lasso }
import ./grid { Grid }
import ./plan { Clue }
import ./stairs { Slope }

// Tries every set of courts, whether or not they touch.
fn fewest_courts_that_force(plan: Plan, stairs: Stairs) -> Int? {
  var subsets: List<List<Court>> = [[]]
  for court in plan.grid.courts() { subsets = subsets + subsets.map(subset => subset + [court]) }
  forcing = subsets.filter(subset => forced_by_lasso(plan, stairs, Lasso.of(subset)) is not none)
  forcing.map(subset => subset.size).min()
}

// Stairs that are set at random seldom need a large lasso, so these are mostly level, and climb
// all round a random one.
fn random_answer(edit rng: random.Rng, grid: Grid) -> Stairs {
  var answer = Stairs {}
  for flight in grid.flights() {
    answer.set(flight.forward(), if rng.chance(0.2) { Slope.all[rng.below(3)] } else { :level })
  }

  for walk in Lasso.of(rng.sample(grid.courts(), rng.below(8))).rim() { answer.set(walk, :up) }
  answer
}

test "no set of courts that forces a flight is smaller than the one found" {
  var sizes_seen = Set<Int?>()
  for seed in 0..600 {
    var rng = random.new(seed), known = Stairs {}
    grid = Grid { rows: 2 + seed % 2, columns: 4 - seed % 2 }
    answer = random_answer(edit rng, grid)
    for flight, slope in answer.slopes {
      if rng.chance(0.1) { known.set(flight.forward(), slope) }
    }

    clues = grid.courts().map(court => answer.gain_round(court))
    plan = Plan(clues.chunks(grid.columns).map(row => row.map(clue => Clue(clue))))
    found = smallest_forcing_lasso(plan, known, clues.size)
    size = found.map(lasso => Int(lasso.courts.size))
    expect size == fewest_courts_that_force(plan, known)
    if found is some(lasso) { expect forced_by_lasso(plan, known, lasso) is not none }
    sizes_seen.add(size)
  }

  expect sizes_seen.has(none)
  for size in 1..=6 { expect sizes_seen.has(size) }
}

test "the search stops at the size that it's given" {
  plan = Plan([[2, 2], [2, 2]])
  expect smallest_forcing_lasso(plan, Stairs {}, 3) is none
  expect smallest_forcing_lasso(plan, Stairs {}, 4)?.courts.size == 4
}
