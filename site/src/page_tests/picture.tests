// What the canvas shows.
import test_tabs { BrowserTab, wait }
import ../face { Scratch, space_count }
import ../glyph { Stroke }
import ../helpers { faces_of }
import ../layout
import ../point { Point }
import ./player { color_at, cut_all, open_game, open_silent_game, surface_at }

with test_tabs

// The point of a scratch that's farthest from its space's other strokes.
fn clear_point(scratch: Scratch) -> Point {
  others = Stroke.all.filter(stroke => stroke != scratch.stroke)
  lines = others.map(stroke => layout.line_of(Scratch { ..scratch, stroke }))
  points = List.filled_by(21, i => layout.line_of(scratch).at(F64(i) / 20.0))
  points.max_by(point => lines.map(line => line.distance_to(point)).min() else 0.0)
    else panic("there are points")
}

test "the canvas shows each word's scratches, and no others" {
  set_time_limit(120s)
  tab = open_game()
  cut_all(tab, ".POX. EPOXY")
  for face in faces_of(".FOX. .POX. EPOXY") {
    tab.click(face.word())
    var shown = List<Scratch>()
    for space in 0..space_count {
      for stroke in Stroke.all {
        point = clear_point(Scratch { space, stroke })
        if surface_at(tab, (point.x, point.y)) == :clay { shown.push(Scratch { space, stroke }) }
      }
    }

    expect shown == face.scratches()
  }
}

// How light a canvas is at a height that no stroke of these words crosses. `x` is in tile units.
fn lightness(tab: BrowserTab, canvas: Str, x: F64) -> Int { color_at(tab, (x, 420.0), canvas).g }

test "a finished tile and a shelved one have five faint spaces, and the word's are shaded" {
  tab = open_silent_game()
  cut_all(tab, ".BOXY")
  tab.click("BOXY")
  tab.resize(1280, 800, pixel_ratio: 3.0)
  for canvas in ["#tile", "#shelf li:nth-child(7) canvas"] {
    (empty, used) = (lightness(tab, canvas, 160.0), lightness(tab, canvas, 500.0))
    expect used < empty - 8
    for side in 0..=5 {
      expect 160 < lightness(tab, canvas, 75.0 + 170.0 * F64(side)) < used - 8
    }
  }
}

test "strokes are cut one after another" {
  tab = open_game()
  cut_all(tab, ".BOX.")
  wait(200ms)
  expect surface_at(tab, player.foot_of_e) == :slip
  wait(1s)
  expect surface_at(tab, player.foot_of_e) == :clay
}

test "with reduced motion, a word's strokes appear all at once" {
  tab = open_game()
  tab.set_reduced_motion(true)
  if each(true, false) { tab.reload() }
  cut_all(tab, ".BOX.")
  expect surface_at(tab, player.foot_of_e) == :clay
}
