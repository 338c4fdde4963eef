import math { pi }

// A position in the picture, with y pointing down.
pub data Point { x: F64 = 0.0, y: F64 = 0.0 }
pub Point is vector

pub fn point(x: F64, y: F64) -> Point { Point { x, y } }

// In the picture, straight up is toward the top left corner.
pub fn Point.raised(self, height: F64) -> Point { point(@x - height, @y - height) }
pub fn Point.lowered(self, depth: F64) -> Point { @raised(-depth) }

pub fn Point.toward(self, other: Point, share: F64) -> Point { self + (other - self) * share }
pub fn Point.turned_right(self) -> Point { point(-@y, @x) }
pub fn Point.dot(self, other: Point) -> F64 { @x * other.x + @y * other.y }
pub fn Point.length(self) -> F64 { @dot(self).sqrt() }
pub fn Point.degrees(self) -> F64 { @y.atan2(@x) * 180.0 / pi }

pub fn Point.svg(self) -> Text { "{@x.to_fixed(1)} {@y.to_fixed(1)}" }

// The `d` of an SVG path through these points.
pub fn line(points: [Point]) -> Text { "M" + points.map(corner => corner.svg()).join("L") }
pub fn polygon(corners: [Point]) -> Text { line(corners) + "Z" }

// The `transform` that brings a sign to this point, and turns its east to face this way.
pub fn placed(center: Point, facing: Point) -> Text {
  "translate({center.svg()}) rotate({facing.degrees()})"
}
