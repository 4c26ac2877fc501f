// Works out which strokes a pointer means.
import ./face { Face, Scratch, Space, space_count }
import ./glyph { Stroke }
import ./layout
import ./point { Line, Point }
import ./sketch { Sketch }

// How far a pointer may stray from a stroke.
const reach = 27.0

// A move that's shorter than this is a tremble, and its direction means nothing.
const shortest_move = 16.0

// This is the cosine of about 35 degrees.
const least_alignment = 0.82

// The path that a pressed pointer has taken. `added` has the pencil marks that are its own.
pub type Trail { pub readonly points: List<Point>, added: Set<Scratch> = Set() }

pub fn Trail.new(start: Point) -> Trail { Trail { points: [start] } }

// Follows the pointer, and pencils in each stroke as it's traced. A mark of its own is rubbed out
// again if it turns out to have been the start of a longer stroke.
pub fn Trail.draw_to(edit self, point: Point, edit sketch: Sketch, cut: Face) {
  if (point - @points[@points.size - 1]).length() < shortest_move { return }
  was = @traced()
  @points.push(point)
  now = @traced()

  for scratch in was {
    if not now.has(scratch) and @added.has(scratch) { sketch.rub_out(scratch) }
  }

  for scratch in now.filter(it => not was.has(it)) {
    if not sketch.pencil.has(scratch) { @added.add(scratch) }
    sketch.draw(scratch, cut)
  }
}

pub fn Trail.is_tap(self) -> Bool { @points.size == 1 }

// The strokes that the trail has run along, nearly from end to end. Crossing one doesn't count.
fn Trail.traced(self) -> List<Scratch> {
  moves = List.filled_by(@points.size - 1, i => Line { from: @points[i], to: @points[i + 1] })
  var traced = List<Scratch>()
  for space in 0..space_count {
    traced.append(scratches_in(space).filter(it => is_covered(layout.line_of(it), moves)))
  }

  traced.filter(scratch => not is_shadowed(scratch, traced))
}

// Each half of a D's bow runs so close to a short diagonal that an unsteady hand traces both. No
// letter has both, so the longer stroke is the one that was meant.
fn is_shadowed(scratch: Scratch, traced: [Scratch]) -> Bool {
  match scratch.stroke {
    :northwest => traced.has(Scratch { ..scratch, stroke: :upper_bow })
    :southwest => traced.has(Scratch { ..scratch, stroke: :lower_bow })
    else => false
  }
}

fn is_covered(line: Line, moves: [Line]) -> Bool {
  heading = line.span().unit()
  along = moves.filter(move => move.span().unit().dot(heading).abs() >= least_alignment)
  [0.1, 0.3, 0.5, 0.7, 0.9].all(
    share => along.any(move => move.distance_to(line.at(share)) <= reach)
  )
}

// The stroke of a space that's nearest to a point, if any is within reach.
pub fn stroke_near(point: Point, space: Space) -> Scratch? {
  nearest = try scratches_in(space).min_by(it => distance_to_middle(it, point))
  if distance_to_middle(nearest, point) <= reach { nearest } else { none }
}

// Strokes share their ends, so only their middles can tell them apart.
fn distance_to_middle(scratch: Scratch, point: Point) -> F64 {
  line = layout.line_of(scratch)
  Line { from: line.at(0.2), to: line.at(0.8) }.distance_to(point)
}

fn scratches_in(space: Space) -> List<Scratch> {
  Stroke.all.map(stroke => Scratch { space, stroke })
}
