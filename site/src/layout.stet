// Where things are on a tile, in units that don't depend on how large it's shown.
import ./face { Scratch, Space, space_count }
import ./point { Line, Point }

pub const width = 1000.0
pub const height = 620.0

pub const space_width = 170.0
pub const letter_width = 112.0
pub const letter_height = 184.0
pub const letter_top = 218.0

const first_space_left = (width - space_width * F64(space_count)) / 2.0

// One of the nine dots of a space, given as (column, row).
pub fn dot(space: Space, place: (Int, Int)) -> Point {
  (column, row) = place
  middle = first_space_left + space_width * (F64(space) + 0.5)
  Point(middle + letter_width / 2.0 * F64(column - 1), letter_top + letter_height / 2.0 * F64(row))
}

// The corners of a whole space, clockwise from its upper left. It shares a side with each neighbor.
pub fn corners(space: Space) -> List<Point> {
  margin = (space_width - letter_width) / 2.0
  near = dot(space, (0, 0)) - Point(margin, margin)
  far = dot(space, (2, 2)) + Point(margin, margin)
  [near, Point(far.x, near.y), far, Point(near.x, far.y)]
}

pub fn line_of(scratch: Scratch) -> Line {
  Line { from: dot(scratch.space, scratch.stroke.from), to: dot(scratch.space, scratch.stroke.to) }
}

// The space that's nearest to a point.
pub fn space_at(point: Point) -> Space {
  ((point.x - first_space_left) / space_width).floor().to_int_clamped(0, space_count - 1)
}

expect [-50.0, 244.0, 246.0, 2000.0].map(x => space_at(Point(x, 0.0))) == [0, 0, 1, 4]
expect corners(0)[1] == corners(1)[0]
expect dot(2, (1, 1)) == Point(500.0, 310.0)
expect dot(0, (0, 2)) == Point(104.0, 402.0)
