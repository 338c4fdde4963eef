// A hint, in words beside the board and as a glow on it.
import ../drawing/layout { Layout, half_walkway }
import ../drawing/masonry { Span, square }
import ../game
import ../notes_in_sight { NotePart }
import ../rules/puzzle { Deduction, Hint }

pub view Advice(hint: Hint) {
  <section class="note advice" data-part={NotePart.hint_note.name}>
    match hint {
      :mistake(flight) => {
        <Words>
          "The flight that’s ringed in red is wrong, and anything built on it would be too."
        </Words>
        <Remedy on.click={game.set(flight, none)}>"Clear that flight"</Remedy>
      }
      :wrong_jotting(flight) => {
        <Words>
          "The jotting that’s ringed in red is wrong. It rules out that flight’s true slope."
        </Words>
        <Remedy on.click={game.jot(flight, none)}>"Rub out that jotting"</Remedy>
      }
      :deduction(Deduction { reason: :mark(landing), move }) => {
        <Words>
          if move.slope == :down {
            "The ringed landing is a peak, so every flight descends from it."
          } else {
            "The ringed landing is a pit, so every flight climbs out of it."
          }
        </Words>
        <Remedy on.click={game.activate(:landing(landing))}>"Set its flights"</Remedy>
      }
      :deduction(Deduction { reason: :lasso(_), .. }) => {
        <Words>
          "All is right so far. "
          if game.board.shows_a_jotting() {
            "With jottings left aside, this is the smallest lasso that works."
          } else {
            "No smaller lasso than this one forces a flight."
          }
        </Words>
      }
    }
  </section>
}

view Words(children: view()) { <p data-part={NotePart.hint_words.name}>children()</p> }

view Remedy(children: view(), ...button) {
  <button class="primary" data-part={NotePart.hint_button.name} ...>children()</button>
}

// A lasso needs no glow, since it becomes the player's own.
pub view Glow(hint: Hint, layout: Layout) {
  match hint {
    :mistake(flight) | :wrong_jotting(flight) => <path
      class="glow mistake"
      d={Span.of(layout, flight).outline()}
    />
    :deduction(Deduction { reason: :mark(landing), .. }) => {
      <path class="glow" d={square(layout.at(landing), half_walkway + 9.0)}/>
    }
    :deduction(_) => {}
  }
}
