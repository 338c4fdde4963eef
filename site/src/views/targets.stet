// The clear shapes that lie over the building, and hear what the player does to each place.
import ../drawing/layout { Layout, half_walkway }
import ../drawing/masonry { Span, opening, square }
import ../game
import ../pointer
import ../rules/place { Place, places }
import ../words { describe }

pub view Targets(layout: Layout) {
  // Where two overlap, the smaller kind of place has to be on top.
  live stacked = places(layout.grid).sorted_by(layer)

  for i, place in @stacked key i { <Target place={place} layout={layout}/> }
}

table layer(place: Place) -> Int {
  :court(_)   => 0
  :flight(_)  => 1
  :landing(_) => 2
}

// Having a handler for moves makes it hold on to the pointer. They bubble up to the board.
view Target(place: Place, layout: Layout) {
  <path
    class="target"
    role="button"
    aria-label={describe(game.plan, game.stairs, place)}
    aria-pressed={if place is :court(court) { some(game.lasso.has(court)) } else { none }}
    d={outline(layout, place)}
    on.pointerdown={pointer.press(place, event)}
    on.pointermove={}
    on.click={pointer.click(place, event)}
    on.contextmenu.prevent={pointer.right_click(place)}
  />
}

fn outline(layout: Layout, place: Place) -> Text {
  match place {
    :landing(landing) => square(layout.at(landing), half_walkway)
    :flight(flight) => Span.of(layout, flight).outline()
    :court(court) => opening(layout, court)
  }
}
