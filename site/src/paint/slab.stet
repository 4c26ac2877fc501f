// The tile itself: a slab of dark clay under a coat of pale slip.
import browser
import math { tau }
import ../layout { height, width }
import ../point { Point }
import ./brush { Pen, noise }

const corner_radius = 30.0

pub fn paint(pen: Pen, seed: Int) {
  brush.fill(pen, outline(3.0, 1.5, seed).map(point => point + Point(0.0, 1.0)), "#45231a")
  brush.fill(pen, on_top(outline(6.0, 1.5, seed)), "#8a4a33")

  coat = on_top(outline(15.0, 3.5, seed + 1))
  brush.line(pen, coat, 5.0, "rgb(236 224 200 / 0.35)")
  brush.fill(pen, coat, "#ece1ca")

  pen.save()
  pen.clip()
  paint_brush_marks(pen, seed + 2)
  paint_specks(pen, seed + 3)
  pen.restore()
}

// The slab is seen a little from the front, so its top lies above its base.
pub fn on_top(points: [Point]) -> List<Point> { points.map(point => point - Point(0.0, 3.0)) }

// The slab's rounded edge, moved in by `inset`, and wandering by up to `wobble`.
pub fn outline(inset: F64, wobble: F64, seed: Int) -> List<Point> {
  center = Point(width, height) / 2.0
  reach = center - Point(corner_radius, corner_radius) - Point(inset, inset)
  corners = [reach, Point(-reach.x, reach.y), reach * -1.0, Point(reach.x, -reach.y)]

  var points = List<Point>()
  for side, corner in corners {
    // The first eight steps go round a corner, and the rest run along the side after it.
    for step in 0..40 {
      outward = Point.at_angle(tau / 4.0 * (F64(side) + min(F64(step) / 8.0, 1.0)))
      along = (corners[(side + 1) % 4] - corner) * max(F64(step - 8) / 32.0, 0.0)
      drift = wobble * ripple(corner + along + outward * corner_radius, seed)
      points.push(center + corner + along + outward * (corner_radius + drift))
    }
  }

  points
}

// A number from -1 to 1 that changes smoothly from place to place.
fn ripple(point: Point, seed: Int) -> F64 {
  phase = (point.x + point.y) / 60.0 + F64(seed)
  phase.sin() * 0.6 + (phase * 2.7).sin() * 0.4
}

fn scattered(seed: Int, index: Int) -> Point {
  Point(width * noise(seed, index), height * noise(seed + 100, index))
}

fn paint_brush_marks(pen: Pen, seed: Int) {
  for i in 0..150 {
    middle = scattered(seed, i)
    half = Point(120.0 + 260.0 * noise(seed + 200, i), -10.0)
    thickness = if i < 30 { 46.0 } else { 1.0 + 4.0 * noise(seed + 300, i) }
    color = if i % 2 == 0 { "rgb(255 252 240 / 0.13)" } else { "rgb(160 118 84 / 0.028)" }
    brush.line(
      pen,
      brush.curve(middle - half, middle - Point(0.0, 16.0), middle + half),
      thickness,
      color,
    )
  }
}

fn paint_specks(pen: Pen, seed: Int) {
  for i in 0..260 {
    size = noise(seed + 200, i)
    brush.spot(pen, scattered(seed, i), 0.5 + 1.1 * size * size, "rgb(104 62 40 / 0.24)")
  }
}
