import ./glyph { Glyph }

// The points of a drag through these corners, in many small moves, as a hand would make it.
fn small_moves(corners: [Point]) -> List<Point> {
  var points = List<Point>()
  for i in 1..corners.size {
    line = Line { from: corners[i - 1], to: corners[i] }
    for step in 1..=30 { points.push(line.at(F64(step) / 30.0)) }
  }

  points
}

// The strokes that are in the pencil after a drag. `earlier` is what the middle space had before.
fn strokes_along(corners: [Point], earlier: Glyph = Glyph {}) -> List<Stroke> {
  var sketch = Sketch {}, trail = Trail(corners[0])
  sketch.pencil.glyphs[2] = earlier
  for point in small_moves(corners) { trail.draw_to(point, edit sketch, Face {}) }
  sketch.pencil.scratches().map(scratch => scratch.stroke)
}

fn strokes_through(dots: [(Int, Int)]) -> List<Stroke> {
  strokes_along(dots.map(dot => layout.dot(2, dot)))
}

type Slip = Int where -7 <= it <= 7

fn unsteady_ends(stroke: Stroke, slips: [Slip; 4]) -> List<Point> {
  line = layout.line_of(Scratch { space: 2, stroke })
  [line.from + Point(F64(slips[0]), F64(slips[1])), line.to + Point(F64(slips[2]), F64(slips[3]))]
}

test "an unsteady drag along a stroke, either way, pencils in that one and changes no other" (
  slips: [Slip; 4],
  earlier: Glyph,
) {
  for stroke in Stroke.all {
    ends = unsteady_ends(stroke, slips)
    for corners in [ends, ends.reversed()] {
      expect strokes_along(corners) == [stroke]
      expect strokes_along(corners, earlier) == earlier.plus(Glyph.of([stroke])).strokes()
    }
  }
}

test "a drag doesn't bring back a stroke that's been rubbed out" (
  stroke: Stroke,
  slips: [Slip; 4],
) {
  ends = unsteady_ends(stroke, slips)
  var sketch = Sketch {}, trail = Trail(ends[0]), times_pencilled = 0
  for point in small_moves(ends) {
    trail.draw_to(point, edit sketch, Face {})
    if sketch.pencil.has(Scratch { space: 2, stroke }) { times_pencilled += 1 }
    sketch = Sketch {}
  }

  expect times_pencilled == 1
}

test "a letter can be drawn without lifting the pencil" {
  expect strokes_through([(0, 0), (2, 0), (0, 2), (2, 2)])
    == [:top, :northeast, :southwest, :bottom]
  expect strokes_through([(0, 2), (0, 0), (2, 1), (0, 2)])
    == [:upper_left, :lower_left, :upper_bow, :lower_bow]
  expect strokes_through([(2, 0), (0, 0), (0, 1), (2, 1), (2, 2), (0, 2)])
    == [:upper_left, :top, :left_bar, :right_bar, :lower_right, :bottom]
}

test "a bow that sags isn't taken for the diagonal beside it" {
  expect strokes_along([Point(443.0, 222.0), Point(549.0, 312.0)]) == [:upper_bow]
}

test "a drag that stops halfway traces nothing" {
  expect strokes_through([(0, 0), (1, 0)]).is_empty()
}

test "every stroke can be picked by a tap" {
  scratch = Scratch { space: 4, stroke: Stroke.all[each(0..16)] }
  expect stroke_near(layout.line_of(scratch).at(0.25), 4) == scratch
}

expect stroke_near(Point(500.0, 100.0), 2) is none
