// The clear shapes that lie over the building, and hear what the player does to each place.
import ../current
import ../drawing/layout { Layout, half_walkway }
import ../drawing/masonry { Span, opening, square, verge }
import ../game
import ../keyboard
import ../pointer
import ../rules/place { Place, places }
import ../words { describe }

pub view Targets(layout: Layout, edit cursor: Place, takes_focus: Bool) {
  // Where two overlap, the smaller kind of place has to be on top.
  live stacked = places(layout.grid).sorted_by(layer)

  // A drag that began on earlier shapes, perhaps another level's, doesn't carry on here.
  task forget_any_drag { pointer.let_go() }

  for i, place in @stacked key i {
    <Target
      place={place}
      layout={layout}
      has_cursor={place == @cursor}
      takes_focus={takes_focus}
      on.focus={@cursor = place}
    />
  }
}

table layer(place: Place) -> Int {
  :court(_)   => 0
  :flight(_)  => 1
  :landing(_) => 2
}

view Target(place: Place, layout: Layout, has_cursor: Bool, takes_focus: Bool, on.focus) {
  <g
    id={id_of(place)}
    class="target"
    role="button"
    tabindex={if has_cursor { 0 } else { -1 }}
    autofocus={has_cursor and takes_focus}
    aria-label={describe(current.plan, game.board, game.settled, place)}
    aria-pressed={if place is :court(court) { some(game.lasso.has(court)) } else { none }}
    on.focus={on.focus()}
    on.keydown={press_key(place, event)}
    on.click={pointer.click(place, event)}
    on.contextmenu.prevent={pointer.right_click(place, event)}
  >
    // A tap just beside a flight turns it, but a drag from there is a lasso from that court.
    if place is :flight(flight) {
      for i, walk in [flight.forward(), flight.backward()] key i {
        start = layout.grid.court_beside(walk).map(court => Place.court(court)) else place
        <Grip class="verge" d={verge(layout, walk)} drags_from={start}/>
      }
    }
    <Grip class="shape" d={outline(layout, place)} drags_from={place}/>
  </g>
}

// Having a handler for moves makes it hold on to the pointer. They bubble up to the board.
view Grip(drags_from: Place, ...path) {
  <path on.pointerdown={pointer.press(drags_from, event)} on.pointermove={} .../>
}

fn id_of(place: Place) -> HtmlName { "place-{place.on_lattice().0}-{place.on_lattice().1}" }

fn press_key(place: Place, key: KeyEvent) {
  next = keyboard.press(place, key) else return
  key.prevent_default()
  if not game.is_solved { Window.focus(id_of(next)) }
}

fn outline(layout: Layout, place: Place) -> Text {
  match place {
    :landing(landing) => square(layout.at(landing), half_walkway)
    :flight(flight) => Span.of(layout, flight).outline()
    :court(court) => opening(layout, court)
  }
}
