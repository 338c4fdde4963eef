// What a puzzle asks for: a clue in every court, and marks on some of the landings.
import ./grid { Court, Flight, Grid, Landing, Line, Walk }
import ./stairs { Slope, Stairs }

// The gain from one clockwise lap of a court's four flights.
pub type Clue = Int where -4 <= it <= 4

// `slope` is what every flight does as it leaves a landing that has this mark.
pub table Mark | slope: Slope {
  peak         | :down
  pit          | :up
}

pub data Plan { grid: Grid, clues: List<List<Clue>>, marks: Map<Landing, Mark> }
  where clues.size == grid.rows
    and clues.all(row => row.size == grid.columns)
    and marks.all((landing, _) => grid.has_landing(landing))

pub fn Plan.new(take clues: List<List<Clue>>, marks: [(Line, Line, Mark)] = []) -> Plan {
  grid = Grid { rows: clues.size, columns: clues[0].size }
  Plan {
    grid,
    clues,
    marks: Map.of(marks, ((row, column, mark)) => (Landing { row, column }, mark)),
  }
}

pub fn Plan.clue(self, court: Court) -> Clue {
  require @grid.has_court(court)

  @clues[court.row][court.column]
}

// The rules of the game, as the brief gives them.
pub spec fn is_answer(plan: Plan, stairs: Stairs) -> Bool {
  (every flight: Flight {
    if plan.grid.has_flight(flight) { not stairs.is_open(flight) }
  })
    and (every court: Court {
      if plan.grid.has_court(court) { stairs.gain_round(court) == plan.clue(court) }
    })
    and (every walk: Walk {
      if plan.grid.has_flight(walk.flight) {
        match plan.marks.get(walk.from()) {
          some(:peak) => stairs.rise(walk) == -1
          some(:pit) => stairs.rise(walk) == 1
          none => true
        }
      }
    })
}

pub fn Plan.is_solved_by(self, stairs: Stairs) -> Bool {
  claim result == is_answer(self, stairs)

  @grid.flights().all(flight => not stairs.is_open(flight))
    and @grid.courts().all(court => stairs.gain_round(court) == @clue(court))
    and @marks.all(
      (landing, mark) => @grid.exits(landing).all(walk => stairs.slope(walk) == mark.slope)
    )
}
