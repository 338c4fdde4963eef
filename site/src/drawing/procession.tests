import ../rules/grid { Court, Grid }

const lap = Court { row: 0, column: 0 }.lap()

fn three_up_and_one_level() -> Stairs {
  var stairs = Stairs {}
  for i, walk in lap {
    stairs.set(walk, if i == 1 { :level } else { :up })
  }

  stairs
}

test "a monk reaches each landing in turn, and never jumps" {
  layout = Layout.of(Grid { rows: 1, columns: 1 }, three_up_and_one_level())
  for flights in 0..9 {
    feet = monk_at(layout, lap, F64(flights)).feet
    expect (feet - layout.at(lap[flights % 4].from())).length() < 0.001
  }

  for i in 0..900 {
    (now, next) = (F64(i) / 100.0, F64(i + 1) / 100.0)
    expect (monk_at(layout, lap, next).feet - monk_at(layout, lap, now).feet).length() < 1.5
  }
}

test "a level flight adds nothing to the height climbed" {
  heights = List.filled_by(10, flights => height_climbed(three_up_and_one_level(), lap, flights))
  expect heights == [0, 1, 1, 2, 3, 4, 4, 5, 6, 7]
}
