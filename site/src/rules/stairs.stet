// How the flights are set, and what a walk along them gains in height.
import ./grid { Court, Flight, Walk }

// What a flight does for someone who walks it.
pub table Slope | rise: Int {
  up            | 1
  down          | -1
  level         | 0
}

pub fn Slope.opposite(self) -> Slope {
  match self {
    :up => :down
    :down => :up
    :level => :level
  }
}

// Each flight has one slope, the one that's met by walking forward, so the two directions can't
// disagree. A flight that has no entry is still open.
pub data Stairs { slopes: Map<Flight, Slope> = Map() }

pub fn Stairs.is_open(self, flight: Flight) -> Bool { not @slopes.has(flight) }

pub fn Stairs.slope(self, walk: Walk) -> Slope? {
  slope = try @slopes.get(walk.flight)
  if walk.is_forward { slope } else { slope.opposite() }
}

// An open flight counts for nothing yet.
pub fn Stairs.rise(self, walk: Walk) -> Int {
  claim -1 <= result <= 1
  claim (result == 1) == (@slope(walk) == :up)
  claim (result == -1) == (@slope(walk) == :down)

  (@slope(walk) else :level).rise
}

pub fn Stairs.gain(self, walks: [Walk]) -> Int { walks.sum(walk => @rise(walk)) }

pub fn Stairs.gain_round(self, court: Court) -> Int { @gain(court.lap()) }

pub fn Stairs.set(edit self, walk: Walk, slope: Slope) {
  claim @slope(walk) == slope
  claim every other: Flight {
    other == walk.flight or @slopes.get(other) == (old @slopes).get(other)
  }

  @slopes[walk.flight] = if walk.is_forward { slope } else { slope.opposite() }
}

pub fn Stairs.set_all(edit self, others: Stairs) {
  claim every flight: Flight {
    @slopes.get(flight)
      == if others.is_open(flight) { (old @slopes).get(flight) } else { others.slopes.get(flight) }
  }

  for flight, slope in others.slopes { @slopes[flight] = slope }
}

pub fn Stairs.clear(edit self, flight: Flight) {
  claim @is_open(flight)
  claim every other: Flight {
    other == flight or @slopes.get(other) == (old @slopes).get(other)
  }

  @slopes.swap_remove(flight)
}

pub proof fn backward_counts_oppositely(stairs: Stairs, walk: Walk) {
  claim stairs.rise(walk.reversed()) == -stairs.rise(walk)
}
