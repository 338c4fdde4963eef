// Where the notes scroll beside the board, this brings each new hint or lasso into sight.
import browser
import ./game
import ./hints

// Advice and Reckoning mark each of these in their markup, with `data-part`. They're brought into
// sight in this order, so what matters most comes last, in case there's no room for the rest.
pub table NotePart | is_of_the_lasso: Bool {
  lasso_note       | true
  hint_note        | false
  lasso_button     | true
  hint_button      | false
  lasso_sums       | true
  hint_words       | false
}

var hints_shown = 0

task show_what_is_new {
  restart on game.lasso, hints.given_so_far

  has_a_new_hint = @hints_shown != hints.given_so_far
  @hints_shown = hints.given_so_far
  await next_draw()
  for part in NotePart.all {
    if not (has_a_new_hint or part.is_of_the_lasso) { continue }
    bring_into_sight(document.query_selector("[data-part={part.name}]") else continue)
  }
}

// It scrolls the notes as little as it can. `scroll_into_view` would scroll the page too.
fn bring_into_sight(part: Element) {
  notes = part.closest("aside") else panic("it's one of the notes")
  (box, frame) = (part.get_bounding_client_rect(), notes.get_bounding_client_rect())
  overhang = max(box.bottom - frame.bottom, 0.0)
  notes.scroll_by(top: min(overhang.ceil(), (box.top - frame.top).floor()))
}
