import ./face { Face }
import ./tile { Tile }

pub fn face_of(pattern: Str) -> Face { Face.parse(pattern) else panic("that isn't a pattern") }

// Reads patterns that have spaces between them.
pub fn faces_of(patterns: Str) -> List<Face> { patterns.words().list().map(face_of) }

// A tile that reads FOX, and knows only a few words.
pub fn small_tile() -> Tile {
  listed = Frozen.of(faces_of(".FOX. .FOXY .BOXY .BOX. ..BOX .POX."))
  Tile.start(face_of(".FOX."), listed) else panic("FOX is listed")
}
