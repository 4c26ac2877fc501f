// All that a picture of a tile shows at one moment.
import ./face { Face }

pub data Scene {
  // This makes each tile's edges and specks its own.
  seed: Int,
  face: Face,
}
