import ../rules/grid { Court, Grid, max_side }
import ../rules/lasso { Lasso }
import ../rules/stairs { Stairs }
import ./point { point }

fn strands_round(courts: [Court]) -> List<Strand> {
  layout = Layout.of(Grid { rows: max_side, columns: max_side }, Stairs {})
  rim = Lasso.of(courts).rim()
  rim.map(walk => Strand.of(layout, rim, walk))
}

test "the rope goes clockwise, inside the flights" {
  corners = strands_round([Court { row: 0, column: 0 }]).map(strand => strand.from)
  expect corners == [point(20.0, 20.0), point(92.0, 20.0), point(92.0, 92.0), point(20.0, 92.0)]
}

test "each strand ends where one other begins" (courts: [Court]) {
  strands = strands_round(courts)
  for strand in strands { expect strands.count(other => other.from == strand.to) == 1 }
}
