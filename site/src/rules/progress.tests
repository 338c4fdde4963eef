const one_court = Grid { rows: 1, columns: 1 }

test "the last board stands, whatever the clock did and in whichever order the copies meet" (
  clock: [i32],
  picks: [u8],
) {
  boards = ["u...", "....", "udud", "ud.l"]
  var latest = Progress {}, copies = List<Progress>()
  for turn, now in clock {
    latest.record(first_level, one_court, read_stairs(one_court, boards[turn % 4]), turn == 2, now)
    copies.push(latest)
  }

  var merged = Progress {}
  for pick in picks {
    if not copies.is_empty() { merged.merge(copies.remove(Int(pick) % copies.size)) }
  }

  for other in reverse copies { merged.merge(other) }
  expect merged == latest
}
