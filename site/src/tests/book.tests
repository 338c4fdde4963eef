// The fingerprints in levels.tests are of native code, and a player's puzzles grow in JavaScript.
import test_tabs { css, open_tab }
import ../rules/levels { every_level }
import ./helpers { landing, level_shown, state }
import ./plain_game { PlainPuzzle, Rises, with_sign }

with test_tabs

test "every level's link shows the clues and marks that were fingerprinted" {
  set_time_limit(480s)
  tab = open_tab("/")
  for level in every_level() {
    puzzle = PlainPuzzle.of(level.id())
    tab.visit("/?puzzle={level.id()}")
    expect level_shown(tab) == puzzle.title
    expect tab.texts(css("#board .clue")) == puzzle.clues.values().map(with_sign)
    expect tab.count(css("#board .mark")) == puzzle.marks.size
    for at, _ in puzzle.marks {
      expect state(tab, landing(at.row, at.column)) == puzzle.mark_state(Rises(), at)
    }
  }
}
