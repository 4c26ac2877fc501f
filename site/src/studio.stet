// The tile that's being worked on.
import ./face { Face }
import ./lexicon
import ./tile { Tile }

pub var tile = first_tile()

fn first_tile() -> Tile {
  first = Face.parse(".FOX.") else panic("that's a pattern")
  Tile.start(first, Frozen.of(lexicon.listed_faces())) else panic("FOX is listed")
}

pub fn cut(next: Face) -> Bool { @tile.cut(next) }
