// The shapes that decorate a tile.
import math { tau }
import ../point { Point }
import ./brush { curve }

// `outline` is a closed line, and `details` are lines in it or around it.
pub data Motif { outline: List<Point>, details: List<List<Point>> = [] }

pub fn Motif.lines(self) -> List<List<Point>> { [@outline] + @details }

// Moves a motif from the origin to `at`, with its axes along `across` and `down`.
pub fn Motif.placed(
  self,
  at: Point,
  across: Point = Point { x: 1.0 },
  down: Point = Point { y: 1.0 },
) -> Motif {
  lines = @lines().map(line => line.map(point => at + across * point.x + down * point.y))
  Motif { outline: lines[0], details: lines[1..] }
}

// A run of curves. After the first point, each pair is a pull and then an end.
fn path(points: [(Int, Int)]) -> List<Point> {
  stops = points.map(((x, y)) => Point(F64(x), F64(y)))
  var line: List<Point> = [stops[0]]
  for i in 2..stops.size by 2 {
    line.extend(curve(stops[i - 2], stops[i - 1], stops[i], steps: 8)[1..])
  }

  line
}

fn ring(center: Point, radius: F64) -> List<Point> {
  List.filled_by(25, i => center + Point.at_angle(tau * F64(i) / 24.0) * radius)
}

// A leaf grows from the origin, to the right.
pub fn leaf() -> Motif {
  Motif {
    outline: path([(8, 0), (30, -30), (72, 0), (34, 28), (8, 0)]),
    details: [path([(0, 0), (26, -3), (50, 0)])],
  }
}

pub fn tendril() -> List<Point> {
  path([
    (0, 0), (26, -2), (28, -18), (27, -31), (15, -29), (6, -25), (11, -17), (16, -14), (18, -20),
  ])
}

pub fn sun() -> Motif {
  rays = List.filled_by(20, i => {
    outward = Point.at_angle(tau * F64(i) / 20.0)
    curve(
      outward * 38.0,
      outward * 42.0,
      outward * (if i % 2 == 0 { 56.0 } else { 46.0 }),
      steps: 2,
    )
  })

  Motif { outline: ring(Point {}, 28.0), details: rays + [ring(Point {}, 13.0)] }
}

// A bird faces right.
pub fn bird() -> Motif {
  back = path([(-92, -34), (-50, 2), (6, -14), (18, -18), (24, -32), (42, -54), (58, -32)])
  beak = path([(58, -32), (68, -30), (76, -25), (68, -22), (59, -19)])
  belly = path([
    (59, -19), (56, 34), (2, 34), (-34, 32), (-52, 12), (-76, 6), (-100, -8), (-84, -16),
    (-92, -34),
  ])
  Motif {
    outline: back + beak + belly,
    details: [
      ring(Point(44.0, -29.0), 1.5),
      path([(26, -4), (16, 34), (-36, 2)]),
      path([(12, -3), (4, 14), (-18, 1)]),
      path([(0, 34), (-2, 44), (-4, 52), (2, 52), (6, 53)]),
      path([(18, 33), (18, 44), (18, 52), (24, 52), (29, 53)]),
    ],
  }
}
