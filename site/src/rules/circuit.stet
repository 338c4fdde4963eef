// The endless stair that the monks walk once a puzzle is solved.
import ./grid { Grid, Landing, Walk }
import ./stairs { Stairs }

// There can be very many paths, so the search settles for the best of this many from each landing.
const tries_from_each_landing = 1500

// The walks are all built, and join up into a loop which never goes down and yet gains height.
pub fn is_endless(stairs: Stairs, walks: [Walk]) -> Bool {
  claim result
    == ((any walk in walks { stairs.slope(walk) == :up }) and every i, walk in walks {
      (stairs.slope(walk) == :up or stairs.slope(walk) == :level)
        and walk.to() == walks[if i + 1 < walks.size { i + 1 } else { 0 }].from()
    })

  stairs.gain(walks) > 0
    and walks.all(walk => not stairs.is_open(walk.flight) and stairs.rise(walk) >= 0)
    and walks.map(walk => walk.to()) == (walks[1..] + walks[..1]).map(walk => walk.from())
}

// A walk that doesn't descend, and the position of the landing that it leads to.
data Leg { walk: Walk, to: Int, rise: Int }

data Search { path: List<Leg> = [], best: List<Walk> = [], best_gain: Int = 0, tries_left: Int = 0 }

// The highest endless stair that the search finds. It visits no landing twice, so monks never meet.
pub fn highest_circuit(grid: Grid, stairs: Stairs) -> List<Walk>? {
  claim if result is some(walks) { is_endless(stairs, walks) }

  legs = grid.landings().map(landing => legs_from(grid, stairs, landing))
  var search = Search {}
  for home in 0..legs.size {
    search.tries_left = tries_from_each_landing
    search.explore(legs, home, home)
  }

  if is_endless(stairs, search.best) { search.best } else { none }
}

fn legs_from(grid: Grid, stairs: Stairs, landing: Landing) -> List<Leg> {
  grid.exits(landing).filter(walk => stairs.rise(walk) >= 0).map(walk => Leg {
    walk,
    to: walk.to().row * (grid.columns + 1) + walk.to().column,
    rise: stairs.rise(walk),
  })
}

// A loop is sought only from its first landing, so the path keeps to landings after `home`.
fn Search.explore(edit self, legs: [List<Leg>], home: Int, at: Int) {
  for leg in legs[at] {
    if @tries_left == 0 { return }
    if leg.to < home or @path.any(earlier => earlier.to == leg.to) { continue }
    @tries_left -= 1
    @path.push(leg)
    if leg.to == home { @keep_if_best() } else { @explore(legs, home, leg.to) }
    _ = @path.pop()
  }
}

fn Search.keep_if_best(edit self) {
  gain = @path.sum(leg => leg.rise)
  if gain > @best_gain {
    @best = @path.map(leg => leg.walk)
    @best_gain = gain
  }
}
