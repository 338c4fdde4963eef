// What the browser keeps between visits. Levels are named by their ids.
import json { Json }
import ./grid { Grid }
import ./levels { Level, first_level }
import ./notation { read_stairs, write_stairs }
import ./stairs { Stairs }

pub data Progress {
  boards: Map<Text, Text> = Map(),
  solved: List<Text> = [],
  last_level: Text = "",
}

pub Progress is Json

pub fn Progress.latest(self) -> Level { Level.from_id(@last_level) else first_level }

pub fn Progress.stairs(self, level: Level, grid: Grid) -> Stairs {
  read_stairs(grid, @boards.get(level.id()) else "")
}

pub fn Progress.has_solved(self, level: Level) -> Bool { @solved.has(level.id()) }
pub fn Progress.has_begun(self, level: Level) -> Bool { @boards.has(level.id()) }

// A level that was once solved stays solved, even if it's started over.
pub fn Progress.record(edit self, level: Level, grid: Grid, stairs: Stairs, is_solved: Bool) {
  claim every id in old @solved { @solved.has(id) }
  claim @has_solved(level) == (is_solved or (old self).has_solved(level))
  claim @has_begun(level) == not stairs.slopes.is_empty()
  claim @last_level == level.id()

  // What's saved for one level never ticks another, or touches its board.
  claim every other: Text {
    other == level.id()
      or (@solved.has(other) == (old @solved).has(other)
        and @boards.get(other) == (old @boards).get(other))
  }

  // The board opens again as it was left.
  claim every flight in grid.flights() {
    @stairs(level, grid).slopes.get(flight) == stairs.slopes.get(flight)
  }

  id = level.id()
  if stairs.slopes.is_empty() {
    @boards.swap_remove(id)
  } else {
    @boards[id] = write_stairs(grid, stairs)
  }

  if is_solved and not @solved.has(id) { @solved.push(id) }
  @last_level = id
}
