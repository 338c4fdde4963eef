// The lasso as it lies on the board, with what each flight on it counts for.
import ../drawing/layout { Layout }
import ../drawing/masonry { Span, heading }
import ../drawing/point { Point, line }
import ../drawing/rope { Strand }
import ../game
import ../words { signed }

pub view Rope(layout: Layout) {
  live rim = game.lasso.rim()

  <g class="rope {game.tension.name}" aria-hidden="true">
    for i, walk in @rim key i {
      strand = Strand.of(layout, @rim, walk)
      <path class="strand" d={line([strand.from, strand.to])}/>

      // A count is a little outside the rope, so that it misses the clue of even the narrowest
      // court.
      center = strand.middle() - heading(walk).turned_right() * 2.5
      if game.settled.slope(walk) is some(slope) {
        <path class="awaited settled" d={Span.of(layout, walk.flight).outline()}/>
        <Count center={center} rise={slope.rise} is_settled={true}/>
      } else if game.stairs.is_open(walk.flight) {
        <path class="awaited" d={Span.of(layout, walk.flight).outline()}/>
        <path
          class="direction"
          d="M-6 -7L8 0L-6 7Z"
          transform="translate({strand.middle().svg()}) rotate({heading(walk).degrees()})"
        />
      } else {
        <Count center={center} rise={game.stairs.rise(walk)}/>
      }
    }
  </g>
}

view Count(center: Point, rise: Int, is_settled: Bool = false) {
  <g class="count" class.settled={is_settled} transform="translate({center.svg()})">
    <circle r="10"/>
    <text>{signed(rise)}</text>
  </g>
}
