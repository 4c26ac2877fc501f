// All that a picture of a tile shows at one moment.
import ./face { Face, Scratch }
import ./point { Point }
import ./puzzles { Puzzle }
import ./sketch { Sketch }
import ./tile { Tile }
import ./timeline { Frame }

pub data Scene {
  // This makes each tile's edges and specks its own.
  seed: Int,
  target: Int,
  // The words so far. The last is the one that shows.
  history: List<Face>,
  // How much of the last word has been cut.
  cut_share: F64 = 1.0,
  // This is 0 for raw clay, and rises to 1 in the kiln.
  fired: F64,
  guides: Guides? = none,
}

pub fn Scene.of(puzzle: Puzzle, tile: Tile) -> Scene {
  fired = if tile.is_finished() { 1.0 } else { 0.0 }
  Scene { seed: puzzle.seed(), target: puzzle.target(), history: tile.history, fired }
}

// The same tile at an earlier moment.
pub fn Scene.at(self, frame: Frame) -> Scene {
  Scene {
    ..self,
    history: @history[..frame.word_count],
    cut_share: frame.cut_share,
    fired: min(@fired, frame.fired),
  }
}

pub fn Scene.face(self) -> Face { @history[@history.size - 1] }

pub fn Scene.word_count(self) -> Int { @history.size }

// What's drawn on a tile while its next word is being worked out.
pub data Guides { sketch: Sketch, clashes: Face, hovered: Scratch?, trail: List<Point> }
