// The point of view, which swings from the plan that's played on to a corner of the building.
import math { pi }
import ../rules/grid { Grid }
import ./layout { half_walkway, high_relief, max_drift, pitch, wall_height }
import ./point { Point, point }

// `tilt` goes from 0, where the grid is square, to 1, where straight up is the top of the screen.
pub data Camera { grid: Grid, tilt: F64 = 0.0 }

pub data Frame { corner: Point, size: Point }

fn Camera.angle(self) -> F64 { @tilt * pi / 4.0 }
fn Camera.squash(self) -> F64 { 1.0 - 0.38 * @tilt }

// The building stands taller once it's seen from the side.
pub fn Camera.plinth_height(self) -> F64 { 7.0 + 69.0 * @tilt }

pub fn Camera.project(self, place: Point) -> Point {
  (sine, cosine) = (@angle().sin(), @angle().cos())
  point(place.x * cosine - place.y * sine, (place.x * sine + place.y * cosine) * @squash())
}

// What `project` does, as an SVG transform.
pub fn Camera.transform(self) -> Text { "scale(1 {@squash()}) rotate({@tilt * 45.0})" }

// A box that holds the building however its flights are set, so it keeps still during play.
pub fn Camera.frame(self) -> Frame {
  margin = half_walkway + max_drift * (1.0 + (high_relief - 1.0) * @tilt) + 4.0
  (right, bottom) = (F64(@grid.columns) * pitch + margin, F64(@grid.rows) * pitch + margin)
  roof = [
    point(-margin, -margin),
    point(right, -margin),
    point(right, bottom),
    point(-margin, bottom),
  ]
  depth = wall_height + @plinth_height()
  corners = roof.flat_map(corner => [@project(corner), @project(corner.lowered(depth))])
  var low = corners[0], high = corners[0]
  for corner in corners {
    low = point(min(low.x, corner.x), min(low.y, corner.y))
    high = point(max(high.x, corner.x), max(high.y, corner.y))
  }

  Frame { corner: low, size: high - low }
}

pub fn Frame.view_box(self) -> Text { "{@corner.svg()} {@size.svg()}" }

// The point of the picture that's under a pixel of its element. The browser fits the frame into
// the element and centers it, which may leave a margin on two sides.
pub fn Frame.point_at(self, pixel: Point, element_size: Point) -> Point {
  scale = min(element_size.x / @size.x, element_size.y / @size.y)
  @corner + @size * 0.5 + (pixel - element_size * 0.5) * (1.0 / scale)
}
