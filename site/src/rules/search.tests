import random
import ./board { Board }
import ./deduction { forced_by_lasso, play }
import ./grid { Grid }
import ./levels { every_level }
import ./plan { Clue }
import ./stairs { Slope }

// Tries every set of courts, whether or not they touch.
fn fewest_courts_that_force(plan: Plan, stairs: Stairs) -> Int? {
  var subsets: List<List<Court>> = [[]]
  for court in plan.grid.courts() { subsets = subsets + subsets.map(subset => subset + [court]) }
  forcing = subsets.filter(subset => forced_by_lasso(plan, stairs, Lasso.of(subset)) is not none)
  forcing.map(subset => subset.size).min()
}

// Stairs that are set at random seldom need a large lasso, so these are mostly level, and climb
// all round a random one.
fn random_answer(edit rng: random.Rng, grid: Grid) -> Stairs {
  var answer = Stairs {}
  for flight in grid.flights() {
    answer.set(flight.forward(), if rng.chance(0.2) { Slope.all[rng.below(3)] } else { :level })
  }

  for walk in Lasso.of(rng.sample(grid.courts(), rng.below(8))).rim() { answer.set(walk, :up) }
  answer
}

test "no set of courts that forces a flight is smaller than the one found" {
  var sizes_seen = Set<Int?>()
  for seed in 0..600 {
    var rng = random.new(seed), known = Stairs {}
    grid = Grid { rows: 2 + seed % 2, columns: 4 - seed % 2 }
    answer = random_answer(edit rng, grid)
    for flight, slope in answer.slopes {
      if rng.chance(0.1) { known.set(flight.forward(), slope) }
    }

    clues = grid.courts().map(court => answer.gain_round(court))
    plan = Plan(clues.chunks(grid.columns).map(row => row.map(clue => Clue(clue))))
    found = smallest_forcing_lasso(plan, known, clues.size)
    size = found.map(lasso => Int(lasso.courts.size))
    expect size == fewest_courts_that_force(plan, known)
    if found is some(lasso) { expect forced_by_lasso(plan, known, lasso) is not none }
    sizes_seen.add(size)
  }

  expect sizes_seen.has(none)
  for size in 1..=6 { expect sizes_seen.has(size) }
}

test "the search stops at the size that it's given" {
  plan = Plan([[2, 2], [2, 2]])
  expect smallest_forcing_lasso(plan, Stairs {}, 3) is none
  expect smallest_forcing_lasso(plan, Stairs {}, 4)?.courts.size == 4
}

// A plain count of a lasso's sums, which shares nothing with the search or the tally. A flight's
// `turns` go up for a court that walks it forward and down for one that walks it backward, so it's
// on the rope while they aren't zero.
data PlainCourt { missing: Int, open_sides: List<(Int, Int)> }
data PlainRope { turns: List<Int>, missing: Int = 0, open_flights: Int = 0 }

// `sign` is 1 to put the court in, and -1 to take it out again.
fn PlainRope.count(edit self, court: PlainCourt, sign: Int) {
  @missing += sign * court.missing
  for (flight, turn) in court.open_sides {
    @open_flights -= @turns[flight].abs()
    @turns[flight] += sign * turn
    @open_flights += @turns[flight].abs()
  }
}

// Tries every way to add up to `spare` of these courts, whether or not they touch.
fn PlainRope.can_force(edit self, courts: [PlainCourt], spare: Int) -> Bool {
  if @open_flights == 1 or @missing.abs() == @open_flights > 0 { return true }
  if spare == 0 { return false }
  for i, court in courts {
    @count(court, 1)
    does_force = @can_force(courts[i + 1..], spare - 1)
    @count(court, -1)
    if does_force { return true }
  }

  false
}

fn some_lasso_forces(plan: Plan, stairs: Stairs, max_courts: Int) -> Bool {
  flights = plan.grid.flights()
  courts = plan.grid.courts().map(court => PlainCourt {
    missing: plan.clue(court) - stairs.gain_round(court),
    open_sides: court.lap().filter(walk => stairs.is_open(walk.flight)).map(walk => {
      (
        Int(flights.find(walk.flight) else panic("it's in the grid")),
        if walk.is_forward { 1 } else { -1 },
      )
    }),
  })

  var rope = PlainRope { turns: List.filled(flights.size, 0) }
  rope.can_force(courts, max_courts)
}

test "on every level of the book, no set of courts smaller than a hint's forces a flight" {
  set_time_limit(120s)
  var rng = random.new(2), sizes_seen = Set<Int>()
  for level in every_level() {
    puzzle = level.puzzle()
    for share_set in [0.0, 0.1] {
      var stairs = Stairs { slopes: puzzle.answer.slopes.filter((_, _) => rng.chance(share_set)) }
      while puzzle.hint(Board { stairs }) is some(:deduction(deduction)) {
        if deduction.reason is :lasso(lasso) {
          expect some_lasso_forces(puzzle.plan, stairs, lasso.courts.size)
          expect not some_lasso_forces(puzzle.plan, stairs, lasso.courts.size - 1)
          sizes_seen.add(lasso.courts.size)
        }

        play(edit stairs, deduction.move)
      }
    }
  }

  expect sizes_seen == Set.of([1, 2, 3, 4, 5])
}
