// Why counting a rope's jottings tells as much as trying every way would.
part of ways

spec fn least_of(jottings: [Slope?]) -> Int { -jottings.count(jotting => jotting != :down) }
spec fn most_of(jottings: [Slope?]) -> Int { jottings.count(jotting => jotting != :up) }
spec fn has_no_gaps(jottings: [Slope?]) -> Bool { jottings.any(jotting => jotting != :level) }

spec fn is_in_reach(jottings: [Slope?], gain: Int) -> Bool {
  least_of(jottings) <= gain <= most_of(jottings)
    and (has_no_gaps(jottings) or (gain - least_of(jottings)) % 2 == 0)
}

proof fn a_way_is_in_reach(jottings: [Slope?], gain: Int, way: [Slope]) {
  require is_way(jottings, gain, way)
  claim is_in_reach(jottings, gain)

  if jottings.size > 0 {
    spec at = jottings.size - 1
    a_way_is_in_reach(jottings[..at], gain - way[at].rise, way[..at])
  }
}

proof fn reach_has_a_way(jottings: [Slope?], gain: Int) {
  require is_in_reach(jottings, gain)
  claim has_a_way(jottings, gain)

  if jottings.size == 0 { return }

  // The last flight has some slope that leaves the rest in reach.
  spec at = jottings.size - 1
  spec rest = jottings[..at]
  spec slope: Slope = if jottings[at] != :up and is_in_reach(rest, gain - 1) {
    :up
  } else if jottings[at] != :down and is_in_reach(rest, gain + 1) {
    :down
  } else {
    :level
  }

  reach_has_a_way(rest, gain - slope.rise)
  the_others_decide(jottings, gain, at, slope)
}

spec fn all_but(jottings: [Slope?], at: Int) -> [Slope?] {
  require 0 <= at < jottings.size

  jottings[..at] + jottings[at + 1..]
}

spec fn can_be(jottings: [Slope?], gain: Int, at: Int, slope: Slope) -> Bool {
  any way: List<Slope> { is_way(jottings, gain, way) and way.get(at) == slope }
}

// A flight can have a slope just when its jotting allows that, and the others can make up the rest.
proof fn the_others_decide(jottings: [Slope?], gain: Int, at: Int, slope: Slope) {
  require 0 <= at < jottings.size
  claim can_be(jottings, gain, at, slope)
    == (jottings[at] != slope and has_a_way(all_but(jottings, at), gain - slope.rise))

  prove every way: List<Slope> {
    if is_way(jottings, gain, way) and way.get(at) == slope {
      has_a_way(all_but(jottings, at), gain - slope.rise)
    }
  } by {
    is_an_example(all_but(jottings, at), gain - slope.rise, way[..at] + way[at + 1..])
  }

  prove every way: List<Slope> {
    if jottings[at] != slope and is_way(all_but(jottings, at), gain - slope.rise, way) {
      can_be(jottings, gain, at, slope)
    }
  } by {
    is_an_example(jottings, gain, way[..at] + [slope] + way[at..])
  }
}

spec fn slopes_along(answer: Stairs, walks: [Walk]) -> [Slope] {
  walks.map(walk => answer.slope(walk) else :level)
}

proof fn an_answer_is_a_way(
  board: Board,
  answer: Stairs,
  open: [Walk],
  jottings: [Slope?],
  gain: Int,
) {
  require keeps_jottings(board, answer) and answer.gain(open) == gain
  require every walk in open {
    board.stairs.is_open(walk.flight) and not answer.is_open(walk.flight)
  }

  require jottings == open.map(walk => board.ruled_out.slope(walk))
  claim is_way(jottings, gain, slopes_along(answer, open)) and has_a_way(jottings, gain)
}

proof fn is_an_example(jottings: [Slope?], gain: Int, way: [Slope]) {
  require is_way(jottings, gain, way)
  claim has_a_way(jottings, gain)
  claim every at, slope in way { can_be(jottings, gain, at, slope) }
}
