// The outlines of the stonework, as SVG paths. Only tops, south faces and east faces can be seen.
import ../rules/grid { Axis, Court, Flight, Walk }
import ./layout { Layout, half_walkway, wall_height }
import ./point { Point, point, polygon }

pub const treads_in_a_flight = 5

// How far from its center line a flight answers a tap. That's 12 pixels of the largest board on a
// small phone, and stops short of the clue in the narrowest court.
const reach = 26.5

pub table along(axis: Axis) -> Point {
  :east  => point(1.0, 0.0)
  :south => point(0.0, 1.0)
}

// Across a flight, toward the side whose wall can be seen.
pub table across(axis: Axis) -> Point {
  :east  => point(0.0, 1.0)
  :south => point(1.0, 0.0)
}

pub fn heading(walk: Walk) -> Point {
  along(walk.flight.axis) * if walk.is_forward { 1.0 } else { -1.0 }
}

// A flight's center line, from the edge of the landing where it starts to the edge of the other.
pub data Span { axis: Axis, from: Point, to: Point }

pub fn Span.of(layout: Layout, flight: Flight) -> Span {
  inset = along(flight.axis) * half_walkway
  Span {
    axis: flight.axis,
    from: layout.at(flight.start()) + inset,
    to: layout.at(flight.end()) - inset,
  }
}

// How much higher its end is drawn than its start.
pub fn Span.rise(self) -> F64 { (@from - @to).dot(across(@axis)) }

// The center line of the steps. Its points are the foot and the head of each riser in turn, as
// they're met going forward.
fn Span.profile(self) -> List<Point> {
  count = F64(treads_in_a_flight)
  run = (@to.lowered(@rise()) - @from) * (1.0 / count)
  riser = @rise() / (count + 1.0)
  List.filled_by(2 * treads_in_a_flight + 2, i => {
    (@from + run * F64(i / 2)).raised(riser * F64((i + 1) / 2))
  })
}

// A strip as wide as the walkway, between two points of its center line.
fn Span.strip(self, from: Point, to: Point) -> Text {
  side = across(@axis) * half_walkway
  polygon([from - side, to - side, to + side, from + side])
}

pub fn Span.outline(self) -> Text { @strip(@from, @to) }

pub fn Span.treads(self) -> List<Text> {
  profile = @profile()
  List.filled_by(treads_in_a_flight, i => @strip(profile[2 * i + 1], profile[2 * i + 2]))
}

// These face away, and are covered by the treads, unless the flight descends toward the viewer.
pub fn Span.risers(self) -> Text {
  @profile().chunks(2).map(ends => @strip(ends[0], ends[1])).join("")
}

pub fn Span.wall(self) -> Text {
  side = across(@axis) * half_walkway
  outline = @profile() + [@to.lowered(wall_height), @from.lowered(wall_height)]
  polygon(outline.map(corner => corner + side))
}

pub fn square(center: Point, half: F64) -> Text {
  polygon(
    [point(-half, -half), point(half, -half), point(half, half), point(-half, half)].map(
      corner => center + corner
    )
  )
}

// A face that hangs straight down from an edge.
pub fn face(edge: [Point], depth: F64) -> Text {
  polygon(edge + edge.reversed().map(corner => corner.lowered(depth)))
}

// The edge of a landing that runs along this axis and can be seen.
pub fn near_edge(center: Point, axis: Axis) -> [Point; 2] {
  middle = center + across(axis) * half_walkway
  [middle - along(axis) * half_walkway, middle + along(axis) * half_walkway]
}

// The ground that lies under the flights, which shows until they're built.
pub fn foundations(layout: Layout) -> Text {
  footprints = layout.grid.flights().map(flight => {
    span = Span.of(layout, flight)
    span.strip(span.from.lowered(wall_height), span.to.lowered(wall_height))
  })

  footprints.join("")
}

// The space between a court's four flights.
pub fn opening(layout: Layout, court: Court) -> Text {
  corners = court.lap().map(walk => {
    ahead = heading(walk)
    layout.at(walk.from()) + (ahead + ahead.turned_right()) * half_walkway
  })

  polygon(corners)
}

// The strip on a walker's right, where a tap is still meant for the flight. Its ends are mitered,
// so that those of a court's four flights don't overlap.
pub fn verge(layout: Layout, walk: Walk) -> Text {
  span = Span.of(layout, walk.flight)
  (near, far) = (heading(walk).turned_right() * half_walkway, heading(walk).turned_right() * reach)
  miter = along(span.axis) * (reach - half_walkway)
  polygon([span.from + near, span.to + near, span.to + far - miter, span.from + far + miter])
}

// The top edge of the plinth's face that runs along this axis, with two points for each landing.
pub fn plinth_edge(layout: Layout, axis: Axis) -> List<Point> {
  grid = layout.grid
  outermost = grid.landings().filter(landing => {
    if axis == :east { landing.row == grid.rows } else { landing.column == grid.columns }
  })

  outermost
    .flat_map(landing => near_edge(layout.at(landing), axis))
    .map(corner => corner.lowered(wall_height))
}

// A row of arched windows in the plinth, below one of its edges.
pub fn arcade(edge: [Point], depth: F64) -> Text {
  bays = edge[1..edge.size - 1].chunks(2).list().flat_map(ends => {
    [0.08, 0.4, 0.72].map(
      start => arch(ends[0].toward(ends[1], start), ends[0].toward(ends[1], start + 0.2), depth)
    )
  })

  bays.join("")
}

fn arch(left: Point, right: Point, depth: F64) -> Text {
  (crown, spring, sill) = (depth * 0.12, depth * 0.12 + min(depth * 0.3, 9.0), depth * 0.62)
  curve =
    [left.lowered(crown), right.lowered(crown), right.lowered(spring)].map(corner => corner.svg())
  "M{left.lowered(sill).svg()}L{left.lowered(spring).svg()}C{curve.join(" ")}L{right.lowered(sill).svg()}Z"
}
