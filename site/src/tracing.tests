// Drags through the points, in many small moves, as a hand would.
fn strokes_along(points: [Point]) -> List<Stroke> {
  var trail = Trail(points[0])
  for i in 1..points.size {
    for step in 1..=30 {
      trail.move_to(Line { from: points[i - 1], to: points[i] }.at(F64(step) / 30.0))
    }
  }

  trail.traced().map(scratch => scratch.stroke)
}

fn strokes_through(dots: [(Int, Int)]) -> List<Stroke> {
  strokes_along(dots.map(dot => layout.dot(2, dot)))
}

type Slip = Int where -7 <= it <= 7

test "an unsteady drag along a stroke, either way, traces it and no other" (
  stroke: Stroke,
  slips: [Slip; 4],
) {
  line = layout.line_of(Scratch { space: 2, stroke })
  from = line.from + Point(F64(slips[0]), F64(slips[1]))
  to = line.to + Point(F64(slips[2]), F64(slips[3]))
  expect strokes_along([from, to]) == [stroke]
  expect strokes_along([to, from]) == [stroke]
}

test "a letter can be drawn without lifting the pencil" {
  expect strokes_through([(0, 0), (2, 0), (0, 2), (2, 2)])
    == [:top, :northeast, :southwest, :bottom]
  expect strokes_through([(0, 2), (0, 0), (2, 1), (0, 2)])
    == [:upper_left, :lower_left, :upper_bow, :lower_bow]
  expect strokes_through([(2, 0), (0, 0), (0, 1), (2, 1), (2, 2), (0, 2)])
    == [:upper_left, :top, :left_bar, :right_bar, :lower_right, :bottom]
}

test "a bow that sags isn't taken for the diagonal beside it" {
  expect strokes_along([Point(443.0, 222.0), Point(549.0, 312.0)]) == [:upper_bow]
}

test "a drag that stops halfway traces nothing" {
  expect strokes_through([(0, 0), (1, 0)]).is_empty()
}

test "every stroke can be picked by a tap" {
  scratch = Scratch { space: 4, stroke: Stroke.all[each(0..16)] }
  expect stroke_near(layout.line_of(scratch).at(0.25), 4) == scratch
}

expect stroke_near(Point(500.0, 100.0), 2) is none
