import test_tabs
import ../face { Scratch, space_count }
import ../glyph { Stroke }
import ../helpers { faces_of }
import ../layout
import ../page_tests/player { cut_all, open_game, surface_at }

with test_tabs

// The point of a scratch that's farthest from its space's other strokes.
fn clear_point(scratch: Scratch) -> Point {
  others = Stroke.all.filter(stroke => stroke != scratch.stroke)
  lines = others.map(stroke => layout.line_of(Scratch { ..scratch, stroke }))
  points = List.filled_by(21, i => layout.line_of(scratch).at(F64(i) / 20.0))
  points.max_by(point => lines.map(line => line.distance_to(point)).min() else 0.0)
    else panic("there are points")
}

test "the canvas shows each word's scratches, and no others" {
  set_time_limit(120s)
  tab = open_game()
  cut_all(tab, ".POX. EPOXY")
  for face in faces_of(".FOX. .POX. EPOXY") {
    tab.click(face.word())
    var shown = List<Scratch>()
    for space in 0..space_count {
      for stroke in Stroke.all {
        point = clear_point(Scratch { space, stroke })
        if surface_at(tab, (point.x, point.y)) == :clay { shown.push(Scratch { space, stroke }) }
      }
    }

    expect shown == face.scratches()
  }
}
