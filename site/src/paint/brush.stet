// Small tools that all of the painting shares.
import browser
import math { tau }
import ../point { Point }

pub type Pen = CanvasRenderingContext2D

// A number from 0 to 1 that looks random, but is the same on every frame.
pub fn noise(seed: Int, index: Int) -> F64 {
  scrambled = (F64(seed) * 78.233 + F64(index) * 12.9898 + 1.0).sin() * 43758.5453
  scrambled - scrambled.floor()
}

// Begins a path that runs through the points.
pub fn follow(pen: Pen, points: [Point]) {
  pen.begin_path()
  for point in points { pen.line_to(point.x, point.y) }
}

pub fn fill(pen: Pen, outline: [Point], color: Str) {
  follow(pen, outline)
  pen.fill_style = color
  pen.fill()
}

pub fn line(pen: Pen, points: [Point], width: F64, color: Str) {
  follow(pen, points)
  pen.line_cap = :round
  pen.line_join = :round
  pen.line_width = width
  pen.stroke_style = color
  pen.stroke()
}

pub fn spot(pen: Pen, center: Point, radius: F64, color: Str) {
  pen.begin_path()
  pen.arc(center.x, center.y, radius, 0, tau)
  pen.fill_style = color
  pen.fill()
}

// Points along a curve that bends toward `pull`.
pub fn curve(from: Point, pull: Point, to: Point, steps: Size = 12) -> List<Point> {
  List.filled_by(steps + 1, step => {
    done = F64(step) / F64(steps)
    left = 1.0 - done
    from * (left * left) + pull * (2.0 * left * done) + to * (done * done)
  })
}
