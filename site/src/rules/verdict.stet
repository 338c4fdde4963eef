// What a rope says of its flights, and which of them it offers to set.
import ./board { Board, keeps_jottings }
import ./deduction { forced_by_lasso, is_played, leads_to, play }
import ./lasso { Lasso }
import ./plan { Plan, is_answer }
import ./stairs { Stairs }
import ./status { tension_of }
import ./ways { Outlook, outlook_of }

// A taut rope holds the flights that it forces. A slack one is `jotted` if it has a jotting on an
// open flight.
pub type Verdict = hopeless | complete | taut(Stairs) | slack | jotted(Outlook)

// The flights that the jottings settle. Only these show their slopes on the board.
pub fn Verdict.settled(self) -> Stairs {
  if self is :jotted(:settles(flights)) { flights } else { Stairs {} }
}

// The flights that the lasso's button sets, whether they're forced or settled.
pub fn Verdict.offered(self) -> Stairs {
  if self is :taut(flights) { flights } else { @settled() }
}

pub fn verdict_of(plan: Plan, board: Board, lasso: Lasso) -> Verdict {
  require lasso.courts.all(court => plan.grid.has_court(court))
  spec tension = tension_of(plan, board.stairs, lasso)
  claim (result == :hopeless) == (tension == :hopeless)
  claim (result == :complete) == (tension == :complete)
  claim (result is :taut(_)) == (tension == :taut)

  // A taut rope offers all that it forces, and nothing else.
  claim if forced_by_lasso(plan, board.stairs, lasso) is some(move) {
    is_played(Stairs {}, move, result.offered())
  }

  // A slack rope says what its jottings do, and offers all that they settle.
  claim if outlook_of(plan, board, lasso) is some(:settles(flights)) { result.offered() == flights }
  claim match outlook_of(plan, board, lasso) {
    some(outlook) => result == :jotted(outlook)
    none => result is not :jotted(_)
  }

  // Whatever the verdict, its button never leads a player astray whose board is right so far.
  claim every answer: Stairs {
    if is_answer(plan, answer)
        and leads_to(board.stairs, answer)
        and keeps_jottings(board, answer) {
      leads_to(result.offered(), answer)
    }
  }

  match tension_of(plan, board.stairs, lasso) {
    :hopeless => :hopeless
    :complete => :complete
    :taut => {
      var flights = Stairs {}
      play(edit flights, forced_by_lasso(plan, board.stairs, lasso) else panic("the rope is taut"))
      :taut(flights)
    }
    :slack => if outlook_of(plan, board, lasso) is some(outlook) {
      :jotted(outlook)
    } else {
      :slack
    }
  }
}
