import ./levels { every_level }
import ./notation { read_stairs }

const one_court = Grid { rows: 1, columns: 1 }

fn written(stairs: Str, ruled_out: Str) -> Board {
  Board { stairs: read_stairs(one_court, stairs), ruled_out: read_stairs(one_court, ruled_out) }
}

test "the last board stands, whatever the clock did and in whichever order the copies meet" (
  clock: [i32],
  picks: [u8],
) {
  boards = ["u...", "....", "udud", "ud.l"]
  jottings = ["....", "l..d", "u..."]
  var latest = Progress {}, copies = List<Progress>()
  for turn, now in clock {
    board = written(boards[turn % 4], jottings[turn % 3])
    latest.record(first_level, one_court, board, turn == 2, now)
    copies.push(latest)
  }

  var merged = Progress {}
  for pick in picks {
    if not copies.is_empty() { merged.merge(copies.remove(Int(pick) % copies.size)) }
  }

  for other in reverse copies { merged.merge(other) }
  expect merged == latest
}

test "a board reads back with its jottings, hidden or not, and is begun if it has any" {
  var progress = Progress {}
  for (stairs, ruled_out, is_begun) in [
    ("....", ".l..", true), ("ud..", "d.ul", true), ("ud..", "....", true), ("....", "....", false),
  ] {
    progress.record(first_level, one_court, written(stairs, ruled_out), false, 0)
    expect progress.board(first_level, one_court) == written(stairs, ruled_out)
    expect progress.has_begun(first_level) == is_begun
  }
}

test "a tab on the timed format reads a jotted board's flights, and its move drops the jottings" {
  var jotted = Progress {}
  jotted.record(first_level, one_court, written("u...", ".l.."), false, 0)
  expect jotted.boards["lesson-1"] == "u..."
  var older = copy jotted
  older.boards["lesson-1"] = "d..."
  older.board_times["lesson-1"] += 1
  for (first, second) in [(jotted, older), (older, jotted)] {
    var merged = copy first
    merged.merge(second)
    expect merged.board(first_level, one_court) == written("d...", "....")
  }
}

test "no level's jottings are saved under another's id" {
  expect every_level().all(level => Level.from_id(jotted_key(level)) is none)
}
