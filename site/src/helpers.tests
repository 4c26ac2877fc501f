import ./face { Face }
import ./lexicon { Lexicon }
import ./tile { Tile }

pub fn face_of(pattern: Str) -> Face { Face.parse(pattern) else panic("that isn't a pattern") }

// Reads patterns that have spaces between them.
pub fn faces_of(patterns: Str) -> List<Face> { patterns.words().list().map(face_of) }

pub fn lexicon_of(patterns: Str) -> Frozen<Lexicon> { Frozen.of(Lexicon(faces_of(patterns), [])) }

// A tile that reads FOX, and knows only a few words.
pub fn small_tile() -> Tile {
  words = lexicon_of(".FOX. .FOXY .BOXY .BOX. ..BOX .POX.")
  Tile.start(face_of(".FOX."), words) else panic("FOX is listed")
}
