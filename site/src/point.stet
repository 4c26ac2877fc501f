// A position or a direction in the plane, with y pointing down.
pub data Point { x: F64 = 0.0, y: F64 = 0.0 }
pub Point is vector

pub fn Point.new(x: F64, y: F64) -> Point { Point { x, y } }

pub fn Point.at_angle(radians: F64) -> Point { Point(radians.cos(), radians.sin()) }

pub fn Point.dot(self, other: Point) -> F64 { @x * other.x + @y * other.y }

pub fn Point.length(self) -> F64 { @dot(self).sqrt() }

// The same direction at a length of one. Zero has no direction, and stays zero.
pub fn Point.unit(self) -> Point {
  if @length() == 0.0 { self } else { self / @length() }
}

// The same length, turned a quarter turn clockwise.
pub fn Point.sideways(self) -> Point { Point(-@y, @x) }

pub data Line { from: Point, to: Point }

pub fn Line.span(self) -> Point { @to - @from }

// The point that's this share of the way along.
pub fn Line.at(self, share: F64) -> Point { @from + @span() * share }

// How far a point is from the nearest part of the line, which must have some length.
pub fn Line.distance_to(self, point: Point) -> F64 {
  share = (point - @from).dot(@span()) / @span().dot(@span())
  (point - @at(share.clamp(0.0, 1.0))).length()
}
