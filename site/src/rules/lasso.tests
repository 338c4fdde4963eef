import ./grid { Grid, east, south }
import ./stairs { Slope }

fn court(row: Int, column: Int) -> Court { Court { row, column } }

test "the flight between two courts isn't on their rim" {
  rim = Lasso.of([court(0, 0), court(0, 1)]).rim()
  expect Set.of(rim) == Set.of([
    east(0, 0).forward(),
    east(0, 1).forward(),
    south(0, 2).forward(),
    east(1, 1).backward(),
    east(1, 0).backward(),
    south(0, 0).backward(),
  ])
}

test "the rim of a ring goes counterclockwise round its hole" {
  hole = court(1, 1)
  rim = Lasso.of(Grid { rows: 3, columns: 3 }.courts().filter(other => other != hole)).rim()
  expect rim.size == 16
  expect hole.lap().all(walk => rim.has(walk.reversed()))
}

test "a court that's added twice counts once" {
  expect Lasso.of([court(2, 3), court(2, 3)]).courts == [court(2, 3)]
}

test "an empty lasso has no rim" { expect Lasso().rim().is_empty() }

test "a rim is closed, and gains what its courts do" (courts: [Court], slopes: [(Court, Slope)]) {
  var stairs = Stairs {}
  for i, (place, slope) in slopes { stairs.set(place.lap()[i % 4], slope) }
  lasso = Lasso.of(courts)
  rim = lasso.rim()
  expect stairs.gain(rim) == lasso.courts.sum(inside => stairs.gain_round(inside))
  for walk in rim {
    arrivals = rim.count(other => other.to() == walk.to())
    expect arrivals == rim.count(other => other.from() == walk.to())
  }
}
