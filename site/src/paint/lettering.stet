// The word, and the needle that's cutting it.
import math { tau }
import ../point { Point }
import ../scene { Scene }
import ../timeline
import ./brush { Pen, noise }
import ./groove { Groove }

pub fn paint(pen: Pen, scene: Scene) {
  newest = timeline.newest_scratches(scene.history)
  var grooves = timeline.older_scratches(scene.history).map(Groove.of)

  // The new strokes are cut one after another.
  for i, scratch in newest {
    share = min(scene.cut_share * F64(newest.size) - F64(i), 1.0)
    if share >= 0.0 {
      grooves.push(Groove { ..Groove.of(scratch).partly(share), is_fresh: scene.word_count() > 1 })
    }
  }

  groove.paint(pen, grooves)
  if scene.cut_share < 1.0 and grooves.last() is some(cutting) {
    paint_crumbs(pen, cutting.points)
    paint_needle(pen, cutting.points[cutting.points.size - 1])
  }
}

// Crumbs of slip fly out from each point once the needle has passed it.
fn paint_crumbs(pen: Pen, points: [Point]) {
  for i, point in points {
    age = F64(points.size - i)
    place = point + Point.at_angle(tau * noise(1, i)) * (8.0 + age * 2.6 * noise(2, i))
    size = max(2.5 + 3.0 * noise(3, i) - age * 0.2, 0.0)
    brush.spot(pen, place + Point(1.5, 2.0), size, "rgb(90 50 30 / 0.4)")
    brush.spot(pen, place, size, if i % 3 == 0 { "#964125" } else { "#fffaf0" })
  }
}

fn paint_needle(pen: Pen, tip: Point) {
  upward = Point.at_angle(-1.0)
  side = upward.sideways() * 4.5
  (collar, grip, end) = (tip + upward * 74.0, tip + upward * 104.0, tip + upward * 225.0)
  shadow = [tip, tip + Point(222.0, -96.0), tip + Point(232.0, -70.0)]

  brush.fill(pen, shadow, "rgb(60 30 15 / 0.16)")
  brush.fill(pen, [tip, collar + side, collar - side], "#7d868e")
  brush.line(pen, [collar, grip], 15.0, "#c9a24d")
  brush.line(pen, [grip, end], 22.0, "#9a6538")
  brush.line(pen, [grip - side, end - side], 5.0, "#c4905c")
}
