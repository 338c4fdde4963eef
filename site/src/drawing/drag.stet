// What a drag across the board means. It goes by where things are on a level grid, so it isn't
// thrown off when the landings slide about under the pointer.
import ../rules/grid { Court, Flight, Grid, Walk }
import ../rules/place { Place }
import ./layout { half_walkway, max_drift, pitch }
import ./masonry { across, along }
import ./point { Point, point }

// The pointer may wobble this far without its meaning anything.
const wobble = 24.0

// A quick drag is reported in long jumps, which are followed in steps of this length.
const stride = 6.0

// One that starts in a court gathers courts, and any other builds flights that climb as it goes.
pub type Drag {
  grid: Grid,
  start: Point,
  last: Point,
  pub readonly courts: List<Court>,

  // The flight that it's on, and the point from which its progress along that is measured.
  anchor: (Flight, Point)? = none,

  // Once this is true, letting go isn't a click.
  pub readonly has_moved: Bool = false,
}

pub fn Drag.new(grid: Grid, place: Place, start: Point) -> Drag {
  Drag { grid, start, last: start, courts: if place is :court(court) { [court] } else { [] } }
}

// Returns the walks that should now climb.
pub fn Drag.move_to(edit self, end: Point) -> List<Walk> {
  var climbs = List<Walk>()
  steps = ((end - @last).length() / stride).ceil().to_int_clamped(1, 1000)
  from = @last
  for step in 0..=steps {
    here = from.toward(end, F64(step) / F64(steps))
    if not @courts.is_empty() {
      @gather(here)
    } else if @climb(here) is some(walk) {
      climbs.push(walk)
    }
  }

  @last = end
  if (end - @start).length() >= wobble or not climbs.is_empty() { @has_moved = true }
  climbs
}

// Only a court's opening counts, so cutting a corner doesn't catch its neighbors.
fn Drag.gather(edit self, here: Point) {
  for court in @grid.courts() {
    offset = here - point(F64(court.column) + 0.5, F64(court.row) + 0.5) * pitch
    is_inside = max(offset.x.abs(), offset.y.abs()) < pitch / 2.0 - half_walkway - max_drift / 2.0
    if is_inside and not @courts.has(court) { @courts.push(court) }
  }
}

fn Drag.climb(edit self, here: Point) -> Walk? {
  flight = @grid.flights().min_by(other => (here - middle(other)).length())
    else panic("a grid has flights")
  offset = here - middle(flight)
  is_on_it = offset.dot(across(flight.axis)).abs() <= half_walkway + 1.5 * max_drift
  if not (is_on_it and @anchor?.0 == flight) {
    @anchor = if is_on_it { (flight, here) } else { none }
    return none
  }

  moved = (here - (try @anchor).1).dot(along(flight.axis))
  past_the_middle = offset.dot(along(flight.axis)) * if moved > 0.0 { 1.0 } else { -1.0 }

  // It has to get nearly halfway, so overshooting a landing doesn't build the next flight too.
  if moved.abs() < wobble or past_the_middle < -0.1 * pitch { return none }
  @anchor = (flight, here)
  Walk { flight, is_forward: moved > 0.0 }
}

fn middle(flight: Flight) -> Point {
  (point(F64(flight.column), F64(flight.row)) + along(flight.axis) * 0.5) * pitch
}
