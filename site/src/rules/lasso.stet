// A lasso is any set of courts, and its rim is the walk round them.
import ./grid { Court, Walk }
import ./stairs { Stairs }

pub type Lasso { pub readonly courts: List<Court> }
  claim @courts.all_distinct(court => court)

pub fn Lasso.new() -> Lasso { Lasso { courts: [] } }

pub fn Lasso.of(courts: [Court]) -> Lasso {
  claim every court: Court { result.has(court) == courts.has(court) }
  claim if courts.all_distinct(court => court) { result.courts == courts }

  var lasso = Lasso()
  for court in courts { lasso.add(court) }
  lasso
}

pub fn Lasso.has(self, court: Court) -> Bool { @courts.has(court) }

pub fn Lasso.add(edit self, court: Court) {
  claim every other: Court { @has(other) == (other == court or (old self).has(other)) }

  if not @has(court) { @courts.push(court) }
}

pub fn Lasso.remove(edit self, court: Court) {
  claim every other: Court { @has(other) == (other != court and (old self).has(other)) }

  @courts.retain(other => other != court)
}

// The walks that go round the lasso with its courts on their right, which is clockwise round the
// outside. They're what is left of the courts' own laps, once each flight that two courts share
// has canceled out.
pub fn Lasso.rim(self) -> List<Walk> {
  // However the stairs are set, the gain round a lasso is the sum of its courts' gains.
  claim every stairs: Stairs {
    stairs.gain(result) == @courts.sum(court => stairs.gain_round(court))
  }

  // It has each side of a court inside that isn't also a side of another, once, and nothing else.
  claim every walk: Walk { result.has(walk) == is_on_rim(@courts, walk) }
  claim result.all_distinct(walk => walk)

  cancel_pairs(@sides())
}

pub spec fn is_on_rim(courts: [Court], walk: Walk) -> Bool {
  is_side(courts, walk) and not is_side(courts, walk.reversed())
}

pub spec fn is_side(courts: [Court], walk: Walk) -> Bool {
  any court in courts { court.lap().has(walk) }
}

// Every court's lap, one after another.
fn Lasso.sides(self) -> List<Walk> {
  claim every stairs: Stairs {
    stairs.gain(result) == @courts.sum(court => stairs.gain_round(court))
  }

  claim every walk: Walk { result.has(walk) == is_side(@courts, walk) }
  claim result.all_distinct(walk => walk)

  var sides = List<Walk>()
  for at, court in @courts {
    invariant every stairs: Stairs {
      stairs.gain(sides) == @courts[..at].sum(done => stairs.gain_round(done))
    }

    invariant every walk: Walk { sides.has(walk) == is_side(@courts[..at], walk) }
    invariant sides.all_distinct(walk => walk)

    sides.extend(court.lap())
  }

  sides
}

// Leaves out each flight that's walked both ways.
fn cancel_pairs(walks: [Walk]) -> List<Walk> {
  proved require walks.all_distinct(walk => walk)
  claim every stairs: Stairs { stairs.gain(result) == stairs.gain(walks) }
  claim every walk: Walk {
    result.has(walk) == (walks.has(walk) and not walks.has(walk.reversed()))
  }

  claim result.all_distinct(walk => walk)

  var kept = List<Walk>()
  for at, next in walks {
    invariant every stairs: Stairs { stairs.gain(kept) == stairs.gain(walks[..at]) }
    invariant every walk: Walk {
      kept.has(walk) == (walks[..at].has(walk) and not walks[..at].has(walk.reversed()))
    }

    invariant kept.all_distinct(walk => walk)

    if kept.find(next.reversed()) is some(twin) { _ = kept.remove(twin) } else { kept.push(next) }
  }

  kept
}
