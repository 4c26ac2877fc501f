// The decoration keeps the score. The vine has a pair of leaves for each word of the target, which
// are cut when that word is made, and the birds are cut when the last pair is.
import ../layout
import ../point { Point }
import ../scene { Scene }
import ./brush { Pen }
import ./glaze
import ./groove { Groove }
import ./motif { Motif }
import ./slab

const vine_left = 96.0
const vine_length = layout.width - 2.0 * vine_left

pub fn paint(pen: Pen, scene: Scene) {
  paint_border(pen, scene)
  paint_vine(pen, scene)
  paint_earned(pen, motif.sun().placed(Point(500.0, 118.0)), glaze.tint("238 168 28", scene))
  paint_birds(pen, scene)
}

fn paint_border(pen: Pen, scene: Scene) {
  band = slab.on_top(slab.outline(31.0, 2.0, scene.seed + 5))
  brush.line(pen, band + [band[0]], 22.0, glaze.tint(glaze.of(scene).leaves, scene))
  edge = slab.on_top(slab.outline(42.0, 1.5, scene.seed + 4))
  cut(pen, [edge + [edge[0]]])
}

fn paint_vine(pen: Pen, scene: Scene) {
  stem = List.filled_by(81, i => on_vine(F64(i) / 80.0))
  cut(pen, [stem] + tendrils(scene.target))
  color = glaze.tint(glaze.of(scene).leaves, scene)
  for word in 0..scene.target {
    for leaf in leaves(word, scene.target) {
      if word < scene.word_count() {
        paint_earned(pen, leaf, color)
      } else {
        paint_ghost(pen, leaf)
      }
    }
  }
}

fn paint_birds(pen: Pen, scene: Scene) {
  color = glaze.tint(glaze.of(scene).birds, scene)
  is_earned = scene.word_count() == scene.target
  for facing in [1.0, -1.0] {
    bird = motif.bird().placed(Point(500.0 - 200.0 * facing, 116.0), across: Point(facing, 0.0))
    if is_earned { paint_earned(pen, bird, color) } else { paint_ghost(pen, bird) }
  }
}

fn on_vine(share: F64) -> Point {
  Point(vine_left + vine_length * share, 500.0 + 7.0 * (share * 19.0).sin())
}

fn leaves(word: Int, target: Int) -> List<Motif> {
  stalk = on_vine((F64(word) + 0.3) / F64(target))
  [Point.at_angle(-0.72), Point.at_angle(0.72)].map(
    heading => motif.leaf().placed(stalk, across: heading, down: heading.sideways())
  )
}

// One tendril ends the vine, and others fill the gaps between leaves if there's room.
fn tendrils(target: Int) -> List<List<Point>> {
  count = if target <= 6 { target } else { 1 }
  List.filled_by(count, i => {
    base = on_vine(if i == 0 { 1.0 } else { (F64(i) - 0.12) / F64(target) })
    flip = if i % 2 == 0 { 1.0 } else { -1.0 }
    motif.tendril().map(point => base + Point(point.x, point.y * flip))
  })
}

fn paint_earned(pen: Pen, shape: Motif, color: Str) {
  brush.fill(pen, shape.outline, color)
  cut(pen, shape.lines())
}

fn paint_ghost(pen: Pen, shape: Motif) { brush.line(pen, shape.outline, 2.0, "#d2c3a8") }

fn cut(pen: Pen, lines: [List<Point>]) {
  groove.paint(pen, lines.map(points => Groove { points, width: 4.6 }))
}
