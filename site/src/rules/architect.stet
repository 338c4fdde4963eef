// Designs puzzles from a seed. It plays the solver's part in reverse: it picks a lasso, and then
// sets the open flights on its rim so that it would have forced them. The solver has the last word.
import random { Rng }
import ./circuit { highest_circuit }
import ./deduction { Move, play }
import ./grid { Court, Grid, Landing }
import ./lasso { Lasso }
import ./plan { Clue, Mark, Plan }
import ./puzzle { Puzzle }
import ./stairs { Slope, Stairs }

// A puzzle in this style needs at least one lasso of `largest_lasso` courts and none that's larger.
// It needs `hard_steps` lassos or more that go round several courts.
pub data Style { grid: Grid, marks: Int, largest_lasso: Int, hard_steps: Int }

pub fn design(style: Style, seed: Int) -> Puzzle {
  var rng = random.new(seed)
  loop {
    puzzle = Puzzle.solve(draft(edit rng, style), max_courts: style.largest_lasso) else continue
    if style.suits(puzzle) { return puzzle }
  }
}

fn Style.suits(self, puzzle: Puzzle) -> Bool {
  puzzle.lasso_sizes.has(@largest_lasso)
    and puzzle.lasso_sizes.count(size => size > 1) >= @hard_steps
    and highest_circuit(@grid, puzzle.answer) is not none
}

fn draft(edit rng: Rng, style: Style) -> Plan {
  grid = style.grid
  var stairs = Stairs {}
  marks = place_marks(edit rng, edit stairs, style)
  while rng.choice(unfinished_courts(grid, stairs)) is some(first) {
    size = rng.between(min(2, style.largest_lasso), style.largest_lasso)
    tighten(edit rng, edit stairs, random_lasso(edit rng, grid, stairs, first, size))
  }

  clues = grid.courts().map(court => Clue(stairs.gain_round(court)))
  Plan { grid, clues: clues.chunks(grid.columns).map(row => copy row), marks }
}

// No two marks share a flight, so they can't contradict each other.
fn place_marks(edit rng: Rng, edit stairs: Stairs, style: Style) -> Map<Landing, Mark> {
  var marks = Map<Landing, Mark>(), landings = style.grid.landings()
  rng.shuffle(edit landings)
  for landing in landings {
    if marks.size == style.marks { break }
    exits = style.grid.exits(landing)
    if not exits.all(walk => stairs.is_open(walk.flight)) { continue }
    mark = Mark.all[marks.size % 2]
    marks[landing] = mark
    play(edit stairs, Move { walks: exits, slope: mark.slope })
  }

  marks
}

fn unfinished_courts(grid: Grid, stairs: Stairs) -> List<Court> {
  grid.courts().filter(court => court.lap().any(walk => stairs.is_open(walk.flight)))
}

// Spreads from the first court across open flights, for as far as it can up to this size.
fn random_lasso(edit rng: Rng, grid: Grid, stairs: Stairs, first: Court, size: Int) -> Lasso {
  var lasso = Lasso.of([first])
  while lasso.courts.size < size {
    open = lasso.rim().filter(walk => stairs.is_open(walk.flight))
    next = rng.choice(open.filter_map(walk => grid.court_beside(walk.reversed()))) else break
    var larger = copy lasso
    larger.add(next)
    if not larger.rim().any(walk => stairs.is_open(walk.flight)) { break }
    lasso = larger
  }

  lasso
}

// Several open flights are forced only if they all go one way. A last one is forced whatever it
// does, so that's the one chance to make a flight level.
fn tighten(edit rng: Rng, edit stairs: Stairs, lasso: Lasso) {
  walks = lasso.rim().filter(walk => stairs.is_open(walk.flight))
  slope: Slope = if walks.size == 1 and rng.chance(0.85) {
    :level
  } else if rng.chance(0.5) {
    :up
  } else {
    :down
  }

  play(edit stairs, Move { walks, slope })
}
