// The lasso as it lies on the board, with what each flight on it counts for or is offered.
import ../drawing/layout { Layout }
import ../drawing/masonry { Span, heading }
import ../drawing/point { Point, line, placed }
import ../drawing/rope { Strand }
import ../game
import ../rules/grid { Walk }
import ../rules/stairs { Slope }
import ../words { signed }
import ./markings { Jotting }

pub view Rope(layout: Layout) {
  live rim = game.lasso.rim()

  <g class="rope {game.tension.name}" aria-hidden="true">
    for i, walk in @rim key i {
      strand = Strand.of(layout, @rim, walk)
      <path class="strand" d={line([strand.from, strand.to])}/>
      if game.settled.slope(walk) is some(slope) {
        <path class="awaited settled" d={Span.of(layout, walk.flight).outline()}/>
        <SettledSlope layout={layout} walk={walk} slope={slope}/>
      } else if game.stairs.is_open(walk.flight) {
        <path class="awaited" d={Span.of(layout, walk.flight).outline()}/>
        <path
          class="direction"
          d="M-6 -7L8 0L-6 7Z"
          transform={placed(strand.middle(), heading(walk))}
        />
      } else {
        // A count is a little outside the rope, so that it misses the clue of even the narrowest
        // court.
        center = strand.middle() - heading(walk).turned_right() * 2.5
        <Count center={center} rise={game.stairs.rise(walk)}/>
      }
    }
  </g>
}

// A flight's own jotting stays in sight beside its offer, on a plate that's wide enough for both.
view SettledSlope(layout: Layout, walk: Walk, slope: Slope) {
  middle = layout.middle(walk.flight)
  uphill = heading(if slope == :down { walk.reversed() } else { walk })

  if game.board.jotting(walk.flight.forward()) is some(ruled_out) {
    aside = heading(walk).turned_right() * 11.0
    along = placed(middle, heading(walk.flight.forward()))
    <rect class="plate" x="-29" y="-25" width="58" height="50" rx="6" transform={along}/>
    <Jotting flight={walk.flight} center={middle - aside} ruled_out={ruled_out}/>
    <OfferSign center={middle + aside} uphill={uphill} slope={slope}/>
  } else {
    <OfferSign center={middle} uphill={uphill} slope={slope}/>
  }
}

// It's as long as a jotting, and twice as long as the sign on a flight that's set.
view OfferSign(center: Point, uphill: Point, slope: Slope) {
  <g class="offer" transform={placed(center, uphill)}>
    if slope == :level {
      <path class="offered-level" d="M-25 -10H25V-3H-25ZM-25 3H25V10H-25Z"/>
    } else {
      <path class="offered-climb" d="M-25 -3.5H4V-10L25 0L4 10V3.5H-25Z"/>
    }
  </g>
}

view Count(center: Point, rise: Int) {
  <g class="count" transform="translate({center.svg()})">
    <circle r="10"/>
    <text>{signed(rise)}</text>
  </g>
}
