// Lines that are scratched through the slip, to show the clay beneath.
import ../face { Scratch }
import ../layout
import ../point { Point }
import ./brush { Pen, noise }

// A fresh groove is still damp, and so it's redder than the others.
pub data Groove { points: List<Point>, width: F64, is_fresh: Bool = false }

// A stroke of a letter, which bows a little as a hand's would.
pub fn Groove.of(scratch: Scratch) -> Groove {
  line = layout.line_of(scratch)
  bow = line.span().sideways() * (0.05 * (noise(scratch.space, Int(scratch.stroke)) - 0.5))
  Groove { points: brush.curve(line.from, line.at(0.5) + bow, line.to, steps: 20), width: 15.0 }
}

// The first part of a groove, which has at least its first point.
pub fn Groove.partly(self, share: F64) -> Groove {
  Groove { ..self, points: @points[..(share * F64(@points.size)).to_int_clamped(1, @points.size)] }
}

// Each layer is painted for all of the grooves before the next, so that they join where they meet.
// The light comes from the upper left.
pub fn paint(pen: Pen, grooves: [Groove]) {
  for groove in grooves { paint_layer(pen, groove, 1.3, -0.05, "#d9c9ac") }
  for groove in grooves { paint_layer(pen, groove, 1.15, 0.1, "#fcf7e9") }
  for groove in grooves { paint_layer(pen, groove, 1.0, 0.0, "#2f1710") }
  for groove in grooves {
    paint_layer(pen, groove, 0.62, 0.13, if groove.is_fresh { "#964125" } else { "#5b2e20" })
  }
}

// `share` and `shift` are the layer's width and offset, as parts of the groove's width.
fn paint_layer(pen: Pen, groove: Groove, share: F64, shift: F64, color: Str) {
  if groove.points.size < 2 { return }
  points = groove.points.map(point => point + Point(shift, shift) * groove.width)
  seed = (groove.points[1].x + groove.points[1].y).to_int_clamped(0, 9999)
  brush.line(pen, points, groove.width * share * 0.85, color)
  brush.fill(pen, ragged_edges(points, groove.width * share / 2.0, seed), color)
}

// An outline that runs up one side of the points and down the other, chipped as dry slip is.
fn ragged_edges(points: [Point], radius: F64, seed: Int) -> List<Point> {
  var left = List<Point>(), right = List<Point>()
  for i, point in points {
    heading = points[min(i + 1, points.size - 1)] - points[max(i - 1, 0)]
    side = heading.unit().sideways() * radius
    left.push(point + side * (0.85 + 0.3 * noise(seed, i)))
    right.push(point - side * (0.85 + 0.3 * noise(seed + 1, i)))
  }

  left + right.reversed()
}
