// The decoration keeps the score. The vine has a pair of leaves for each word of the target, which
// are cut when that word is made, and the birds are cut when the last pair is.
import ../layout
import ../point { Point }
import ../scene { Scene }
import ./brush { Pen }
import ./groove { Groove }
import ./motif { Motif }
import ./slab

const vine_left = 96.0
const vine_length = layout.width - 2.0 * vine_left

pub fn paint(pen: Pen, scene: Scene) {
  border = slab.outline(42.0, 1.5, scene.seed + 4).map(point => point - Point(0.0, 3.0))
  cut(
    pen,
    [border + [border[0]], List.filled_by(81, i => on_vine(F64(i) / 80.0))]
      + tendrils(scene.target),
  )
  paint_motif(pen, motif.sun().placed(Point(500.0, 118.0)), true)

  for word in 0..scene.target {
    for leaf in leaves(word, scene.target) { paint_motif(pen, leaf, word < scene.word_count()) }
  }

  for facing in [1.0, -1.0] {
    bird = motif.bird().placed(Point(500.0 - 200.0 * facing, 116.0), across: Point(facing, 0.0))
    paint_motif(pen, bird, scene.word_count() == scene.target)
  }
}

fn on_vine(share: F64) -> Point {
  Point(vine_left + vine_length * share, 500.0 + 7.0 * (share * 19.0).sin())
}

fn leaves(word: Int, target: Int) -> List<Motif> {
  stalk = on_vine((F64(word) + 0.3) / F64(target))
  [Point.at_angle(-0.72), Point.at_angle(0.72)].map(
    heading => motif.leaf().placed(stalk, across: heading, down: heading.sideways())
  )
}

// One tendril ends the vine, and others fill the gaps between leaves if there's room.
fn tendrils(target: Int) -> List<List<Point>> {
  count = if target <= 6 { target } else { 1 }
  List.filled_by(count, i => {
    base = on_vine(if i == 0 { 1.0 } else { (F64(i) - 0.12) / F64(target) })
    flip = if i % 2 == 0 { 1.0 } else { -1.0 }
    motif.tendril().map(point => base + Point(point.x, point.y * flip))
  })
}

fn paint_motif(pen: Pen, shape: Motif, is_earned: Bool) {
  if is_earned { cut(pen, shape.lines()) } else { brush.line(pen, shape.outline, 2.0, "#d2c3a8") }
}

fn cut(pen: Pen, lines: [List<Point>]) {
  groove.paint(pen, lines.map(points => Groove { points, width: 4.6 }))
}
