// The hint that the player last asked for.
import ./current
import ./game
import ./rules/board { Board }
import ./rules/lasso { Lasso }
import ./rules/puzzle { Deduction, Hint }

// A hint shows whenever the board and the lasso are just as it left them. So a move hides it, and
// undoing that move brings it back. Only another hint or a change of level forgets it.
data GivenHint { hint: Hint, board: Board, lasso: Lasso }

var last: GivenHint? = none

pub live showing: Hint? = if @last is some(given)
    and given.board == game.board
    and given.lasso == game.lasso {
  given.hint
} else {
  none
}

// Asking for the same hint twice changes nothing but this count. The notes watch it, so that they
// can bring the hint back into sight for a player who has scrolled away.
pub var given_so_far = 0

pub fn ask() {
  hint = current.puzzle.hint(game.board) else return
  if hint is :deduction(Deduction { reason: :lasso(thrown), .. }) {
    game.throw_lasso(thrown.courts)
  } else {
    game.drop_lasso()
  }

  @last = GivenHint { hint, board: game.board, lasso: game.lasso }
  @given_so_far += 1
}

task forget_on_a_new_level {
  restart on current.level

  @last = none
}
