// The starting words, and their targets.
import ./face { Face }
import ./lexicon
import ./tile { Tile }

// Each of these has a longest chain that needs none of the rare words.
const starts: List<Text> = [
  ".FOX.", "..AFT", "...OW", "..FUN", "..TIE", "..US.",
  ".KIN.", "...ON", ".LID.", "..ICE", "..OIL", ".HID.",
  "..LIT", "..AT.", "..ILK", "..IN.", ".A...", "..IF.",
]

// `fresh` is a tile that has only the starting word, and `longest` is its best history.
pub data Puzzle { key number: Int, start: Text, fresh: Tile, longest: List<Face> }

pub fn all() -> List<Puzzle> {
  words = Frozen.of(lexicon.built_in())
  List.filled_by(starts.size, i => {
    first = Face.parse(starts[i]) else panic("a start is a pattern")
    fresh = Tile.start(first, words) else panic("a start is a listed word")
    Puzzle { number: i + 1, start: starts[i], fresh, longest: fresh.best_history() }
  })
}

// How many words the tile can be, counting the one that it starts as.
pub fn Puzzle.target(self) -> Int { @longest.size }
