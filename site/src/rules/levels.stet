// The book of puzzles: five lessons that were made by hand, and four wings that grow from seeds.
import ./architect { Style, design }
import ./grid { Grid, Side }
import ./plan { Plan }
import ./puzzle { Puzzle }

pub table Wing | title: Str  | levels: Int | blurb: Str {
  lesson       | "Lesson"    | 5           | "Learn the rules, one at a time."
  cloister     | "Cloister"  | 20          | "3 × 3, with lassos of two courts."
  priory       | "Priory"    | 20          | "4 × 4, with lassos of up to three."
  abbey        | "Abbey"     | 20          | "5 × 5, with lassos of up to four."
  labyrinth    | "Labyrinth" | 20          | "6 × 6, with lassos of up to five."
}

pub data Level { wing: Wing, number: Int } where 1 <= number <= wing.levels

pub const first_level = Level { wing: :lesson, number: 1 }

pub fn Wing.all_levels(self) -> List<Level> {
  List.filled_by(@levels, i => Level { wing: self, number: i + 1 })
}

pub fn every_level() -> List<Level> { Wing.all.flat_map(wing => wing.all_levels()) }

pub fn Level.title(self) -> Text { "{@wing.title} {@number}" }

// What the level is called in an address and in saved games.
pub fn Level.id(self) -> Text { "{@wing.name}-{@number}" }

pub fn Level.from_id(id: Str) -> Level? { every_level().first_where(level => level.id() == id) }

pub fn Level.next(self) -> Level? {
  levels = every_level()
  levels.get(try levels.find(self) + 1)
}

pub fn Level.puzzle(self) -> Puzzle {
  style = match @wing {
    :lesson => return Puzzle.solve(lesson_plan(@number)) else panic("a lesson has one answer")
    :cloister => Style { grid: square(3), marks: 2, largest_lasso: 2, hard_steps: 1 }
    :priory => Style { grid: square(4), marks: 3, largest_lasso: 3, hard_steps: 3 }
    :abbey => Style { grid: square(5), marks: 3, largest_lasso: 4, hard_steps: 5 }
    :labyrinth => Style { grid: square(6), marks: 4, largest_lasso: 5, hard_steps: 6 }
  }

  design(style, style.grid.rows * 1000 + @number)
}

fn square(side: Side) -> Grid { Grid { rows: side, columns: side } }

fn lesson_plan(number: Int) -> Plan {
  match number {
    1 => Plan([[4]])
    2 => Plan([[4, 2]])
    3 => Plan([[0, -2], [-1, 4]], marks: [(1, 0, :peak), (0, 1, :pit)])
    4 => Plan([[3, 3]])
    else => Plan([[1, 2, 3], [2, -1, 1]], marks: [(0, 0, :peak)])
  }
}
