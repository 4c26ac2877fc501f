// All that a picture of a tile shows at one moment.
import ./face { Face, Scratch }
import ./point { Point }
import ./sketch { Sketch }

pub data Scene {
  // This makes each tile's edges and specks its own.
  seed: Int,
  face: Face,
  guides: Guides? = none,
}

// What's drawn on a tile while its next word is being worked out.
pub data Guides { sketch: Sketch, clashes: Face, hovered: Scratch?, trail: List<Point> }
