// The marks that aren't cut: the dots, the cursor and the sketch.
import ../face { Scratch, Space, space_count }
import ../layout
import ../point { Point }
import ../scene { Guides }
import ./brush { Pen, noise }
import ./groove { Groove }

pub fn paint_under_scratches(pen: Pen, guides: Guides) {
  paint_cursor(pen, guides.sketch.cursor)
  for space in 0..space_count {
    for i in 0..9 {
      brush.spot(pen, layout.dot(space, (i % 3, i / 3)), 3.6, "#a4917a")
    }
  }

  if guides.hovered is some(scratch) {
    line = layout.line_of(scratch)
    brush.line(pen, [line.from, line.to], 18.0, "rgb(52 112 186 / 0.2)")
  }

  for scratch in guides.sketch.pencil.scratches() { paint_mark(pen, scratch) }
}

pub fn paint_over_scratches(pen: Pen, guides: Guides) {
  brush.line(pen, guides.trail, 3.0, "rgb(52 112 186 / 0.6)")
  for scratch in guides.clashes.scratches() {
    brush.line(pen, Groove.of(scratch).points, 9.0, "#ff6a3d")
  }
}

fn paint_cursor(pen: Pen, space: Space) {
  near = layout.dot(space, (0, 0)) - Point(24.0, 24.0)
  far = layout.dot(space, (2, 2)) + Point(24.0, 24.0)
  corners = [near, Point(far.x, near.y), far, Point(near.x, far.y)]
  brush.fill(pen, corners, "rgb(70 130 190 / 0.1)")
  for i, corner in corners {
    arm = (corners[(i + 1) % 4] - corner).unit() * 18.0
    brush.line(pen, [corner + arm, corner, corner + arm.sideways()], 3.0, "rgb(50 105 170 / 0.7)")
  }
}

// A pencil goes over a stroke several times, and never along quite the same line.
fn paint_mark(pen: Pen, scratch: Scratch) {
  line = layout.line_of(scratch)
  seed = scratch.space * 16 + Int(scratch.stroke)
  brush.line(pen, [line.from, line.to], 9.0, "rgb(52 112 186 / 0.6)")
  for pass in 0..4 {
    ends = [line.from + stray(seed, pass), line.to + stray(seed, pass + 4)]
    brush.line(pen, ends, 2.2, "rgb(30 82 156 / 0.7)")
  }
}

fn stray(seed: Int, index: Int) -> Point {
  Point(noise(seed, index) - 0.5, noise(seed + 100, index) - 0.5) * 11.0
}
