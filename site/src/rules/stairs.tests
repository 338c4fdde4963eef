import ./grid { east, south }

const court = Court { row: 0, column: 0 }

test "a lap that climbs all the way gains four" {
  var stairs = Stairs {}
  for walk in court.lap() { stairs.set(walk, :up) }
  expect stairs.gain_round(court) == 4
}

test "a flight counts oppositely for the courts on its two sides" {
  var stairs = Stairs {}
  stairs.set(south(0, 1).forward(), :up)
  expect stairs.gain_round(court) == 1
  expect stairs.gain_round(Court { row: 0, column: 1 }) == -1
}

test "a level flight is set, and a cleared one is open again" {
  var stairs = Stairs {}
  stairs.set(east(0, 0).backward(), :level)
  expect not stairs.is_open(east(0, 0))
  stairs.clear(east(0, 0))
  expect stairs.is_open(east(0, 0))
}

// Each corner is at height 0 or 1, and the flights follow from those heights.
test "a lap of a real building gains nothing" (is_raised: [Bool; 4]) {
  var stairs = Stairs {}
  for i, walk in court.lap() {
    (from, to) = (is_raised[i], is_raised[(i + 1) % 4])
    stairs.set(walk, if from == to { :level } else if to { :up } else { :down })
  }

  expect stairs.gain_round(court) == 0
}
