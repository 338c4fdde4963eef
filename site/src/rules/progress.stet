// What the browser keeps between visits. Levels are named by their ids.
//
// The page has saved in three formats, and a `Progress` reads them all. A player's browser may hold
// any of them, and a tab that was left open before an update may still be writing an earlier one.
//
// 1. The untimed format has `boards`, `solved` and `last_level`, in the slot "progress". The page
//    now only reads it. "progress-seen" has a copy of it, from when it was last brought along.
// 2. The timed format adds the times that let two copies be merged, in the slot "timed-progress".
// 3. The jotted format is what the page writes today. It has the timed format's slot and fields,
//    since a new field would stop a tab on that format from saving. So a board with jottings is
//    saved twice, at one time: its flights under its id, and the whole of it under `jotted_key`.
import json { Json }
import ./board { Board }
import ./grid { Grid }
import ./levels { Level, first_level }
import ./notation { read_board, write_board, write_stairs }

// In milliseconds since 1970. Times only serve to say which of two copies is the later.
pub type Time = Int where it >= 0

const never_played = 0

// The time that's given to all that comes from an untimed save.
const long_ago = 1

pub data Progress {
  boards: Map<Text, Text> = Map(),
  solved: List<Text> = [],
  last_level: Text = "",

  // A board that's started over keeps its time, so that an older copy can't bring it back.
  board_times: Map<Text, Time> = Map(),
  last_level_time: Time = never_played,
}

pub Progress is Json

pub fn Progress.latest(self) -> Level { Level.from_id(@last_level) else first_level }

fn jotted_key(level: Level) -> Text { level.id() + "/jotted" }

// The one text that a board's flights and jottings both come from. If the times differ, a tab on
// the timed format has moved since the jottings were made.
fn Progress.text_of(self, level: Level) -> Text? {
  if @time_of(jotted_key(level)) == @time_of(level.id()) and @boards.has(jotted_key(level)) {
    @boards.get(jotted_key(level))
  } else {
    @boards.get(level.id())
  }
}

pub fn Progress.board(self, level: Level, grid: Grid) -> Board {
  read_board(grid, @text_of(level) else "")
}

pub fn Progress.has_solved(self, level: Level) -> Bool { @solved.has(level.id()) }
pub fn Progress.has_begun(self, level: Level) -> Bool { @text_of(level) is not none }

fn Progress.time_of(self, id: Str) -> Time { @board_times.get(id) else never_played }

// The time to give a change. It's later than the last, even if the clock has been set back.
pub fn Progress.next_time(self, now: Int) -> Time { max(now, max(@last_level_time, long_ago) + 1) }

// Choosing a level doesn't make its board any newer, since this may be an old copy of it.
pub fn Progress.choose(edit self, level: Level, now: Int) {
  claim @last_level_time > max(old @last_level_time, long_ago) and @last_level_time >= now
  claim identical(self, Progress {
    ..old self,
    last_level: level.id(),
    last_level_time: @last_level_time,
  })

  @last_level_time = @next_time(now)
  @last_level = level.id()
}

// A level that was once solved stays solved, even if it's started over.
pub fn Progress.record(
  edit self,
  level: Level,
  grid: Grid,
  board: Board,
  is_solved: Bool,
  now: Int,
) {
  claim every id in old @solved { @solved.has(id) }
  claim @has_solved(level) == (is_solved or (old self).has_solved(level))
  claim @has_begun(level) == not board.is_empty()
  claim @last_level == level.id()

  // Whatever the clock says, a move is later than the board that it was made on.
  claim @time_of(level.id()) > max((old self).time_of(level.id()), long_ago)
  claim @time_of(level.id()) >= now and @time_of(jotted_key(level)) == @time_of(level.id())
  claim @last_level_time > max(old @last_level_time, long_ago)

  // What's saved for one level never ticks another, or touches its board.
  claim every other: Text {
    other == level.id()
      or (@solved.has(other) == (old @solved).has(other)
        and (other == jotted_key(level) or same_board(self, old self, other)))
  }

  // The board opens again as it was left, with even the jottings that are hidden.
  claim every flight in grid.flights() {
    @board(level, grid).stairs.slopes.get(flight) == board.stairs.slopes.get(flight)
      and @board(level, grid).ruled_out.slopes.get(flight) == board.ruled_out.slopes.get(flight)
  }

  (id, key) = (level.id(), jotted_key(level))
  if board.stairs.slopes.is_empty() {
    @boards.swap_remove(id)
  } else {
    @boards[id] = write_stairs(grid, board.stairs)
  }

  if board.ruled_out.slopes.is_empty() {
    @boards.swap_remove(key)
  } else {
    @boards[key] = write_board(grid, board)
  }

  if is_solved and not @solved.has(id) { @solved.push(id) }
  @board_times[id] = max(@next_time(now), @time_of(id) + 1)
  @board_times[key] = @time_of(id)
  @choose(level, now)
}

spec fn same_board(a: Progress, b: Progress, id: Text) -> Bool {
  a.boards.get(id) == b.boards.get(id) and a.time_of(id) == b.time_of(id)
}

// In none of the formats are jottings later than their board.
spec fn is_in_step(progress: Progress, level: Level) -> Bool {
  progress.time_of(jotted_key(level)) <= progress.time_of(level.id())
}

spec fn stands(source: Progress, merged: Progress, level: Level) -> Bool {
  merged.text_of(level) == source.text_of(level)
    and merged.time_of(level.id()) == source.time_of(level.id())
}

spec fn same_last_level(a: Progress, b: Progress) -> Bool {
  a.last_level == b.last_level and a.last_level_time == b.last_level_time
}

// Takes from another copy its wins, and whatever it has that's later.
pub fn Progress.merge(edit self, other: Progress) {
  claim every id: Text {
    @solved.has(id) == ((old @solved).has(id) or other.solved.has(id))
  }

  claim every id: Text {
    if other.time_of(id) > (old self).time_of(id) {
      same_board(self, other, id)
    } else {
      same_board(self, old self, id)
    }
  }

  // A level's flights and jottings come together, from the later copy or from one that's as late.
  claim every level: Level {
    if is_in_step(old self, level) and is_in_step(other, level) {
      is_in_step(self, level) and (stands(old self, self, level) or stands(other, self, level))
    }
  }

  claim if other.last_level_time > old @last_level_time {
    same_last_level(self, other)
  } else {
    same_last_level(self, old self)
  }

  for id, time in other.board_times {
    if time > @time_of(id) { @copy_board(other, id, time) }
  }

  @add_wins(other)
  if other.last_level_time > @last_level_time {
    @last_level = other.last_level
    @last_level_time = other.last_level_time
  }
}

// Takes in an untimed save. A tab that's still on that format may go on changing it, so `seen` is
// that save as it was when it was last brought along.
pub fn Progress.bring_along(edit self, untimed: Progress, seen: Progress) {
  claim every id: Text {
    @solved.has(id) == ((old @solved).has(id) or untimed.solved.has(id))
  }

  // Nothing is left behind.
  claim every id, board in untimed.boards {
    if (old self).time_of(id) == never_played { @boards.get(id) == board }
  }

  claim if old @last_level_time == never_played { @last_level == untimed.last_level }

  // Nothing comes back over later play, now or in a later merge.
  claim every id: Text {
    if (old self).time_of(id) > long_ago {
      same_board(self, old self, id)
    } else {
      @time_of(id) <= long_ago
    }
  }

  claim if old @last_level_time > long_ago {
    same_last_level(self, old self)
  } else {
    @last_level_time <= long_ago
  }

  ids = untimed.boards.keys() + seen.boards.keys()
  for at, id in ids {
    invariant every other: Text {
      same_board(self, old self, other) or @boards.get(other) == untimed.boards.get(other)
    }

    invariant every done in ids[..at] {
      if (old self).time_of(done) == never_played { @boards.get(done) == untimed.boards.get(done) }
    }

    if gives_way(@time_of(id), untimed.boards.get(id) != seen.boards.get(id)) {
      @copy_board(untimed, id, long_ago)
    }
  }

  @add_wins(untimed)
  if gives_way(@last_level_time, untimed.last_level != seen.last_level) {
    @last_level = untimed.last_level
    @last_level_time = long_ago
  }
}

fn gives_way(time: Time, is_news: Bool) -> Bool {
  time == never_played or (time == long_ago and is_news)
}

fn Progress.copy_board(edit self, other: Progress, id: Str, time: Time) {
  if other.boards.get(id) is some(board) { @boards[id] = board } else { @boards.swap_remove(id) }
  @board_times[id] = time
}

fn Progress.add_wins(edit self, other: Progress) {
  for id in other.solved {
    if not @solved.has(id) { @solved.push(id) }
  }
}
