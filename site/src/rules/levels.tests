import codec
import random
import sha256
import ./board { Board }
import ./circuit { highest_circuit }
import ./deduction { play }
import ./notation { write_stairs }
import ./stairs { Stairs }

test "every level can be finished by hints, from a start where some flights are right" {
  set_time_limit(120s)
  var rng = random.new(1)
  for level in every_level() {
    puzzle = level.puzzle()
    for share_set in [0.0, 0.3] {
      var stairs = Stairs { slopes: puzzle.answer.slopes.filter((_, _) => rng.chance(share_set)) }
      while puzzle.hint(Board { stairs }) is some(:deduction(deduction)) {
        play(edit stairs, deduction.move)
      }

      expect stairs == puzzle.answer
    }
  }
}

test "every level has an endless stair, which visits no landing twice" {
  set_time_limit(120s)
  for level in every_level() {
    puzzle = level.puzzle()
    walks = highest_circuit(puzzle.plan.grid, puzzle.answer) else panic("none in {level.id()}")
    expect Set.of(walks.map(walk => walk.to())).size == walks.size
  }
}

test "each wing is the size that it says, and needs the lassos that it says" {
  set_time_limit(120s)
  for side, wing in Wing.all[1..] {
    for level in wing.all_levels() {
      puzzle = level.puzzle()
      expect puzzle.plan.grid == square(side + 3) and puzzle.lasso_sizes.max() == side + 2
    }
  }
}

// Saved games and shared links name a level and don't hold its clues, so a change to the architect
// or the solver that gave other puzzles would spoil them.
test "the puzzles are all different, and stay the same" {
  set_time_limit(120s)
  clues = every_level().map(level => {
    level.puzzle().plan.clues.flat_map(row => row.map(clue => "{clue}")).join(" ")
  })

  expect Set.of(clues).size == 85
  expect codec.hex(sha256.sha256(clues.join("\n"))[..8]) == "92b5686a92289022"
}

// The same clues with other marks are another puzzle. The ids are here too, since links use them.
test "each level's id keeps its grid, its peaks and pits, and its answer" {
  set_time_limit(120s)
  lines = every_level().map(level => {
    puzzle = level.puzzle()
    grid = puzzle.plan.grid
    marks = grid.landings().map(landing => puzzle.plan.marks.get(landing)?.name else ".").join("")
    "{level.id()} {grid.rows}x{grid.columns} {marks} {write_stairs(grid, puzzle.answer)}"
  })

  expect lines[2] == "lesson-3 2x2 .pit.peak..... duuuddduduld"
  expect codec.hex(sha256.sha256(lines.join("\n"))[..8]) == "587e4e010214354e"
}

test "a level is found by its id" {
  for level in every_level() { expect Level.from_id(level.id()) == level }
  expect Level.from_id("abbey-20") == Level { wing: :abbey, number: 20 }
  for id in ["abbey-21", "abbey-0", "abbey", "crypt-1", ""] { expect Level.from_id(id) is none }
}

test "the levels run on from one wing to the next, and then end" {
  expect first_level.next() == Level { wing: :lesson, number: 2 }
  expect Level { wing: :lesson, number: 5 }.next() == Level { wing: :cloister, number: 1 }
  expect Level { wing: :labyrinth, number: 20 }.next() is none
}
