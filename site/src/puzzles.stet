// The starting words, and their targets.
import ./face { Face }
import ./lexicon { Lexicon }
import ./tile { Tile }

// Each of these has a longest chain that needs none of the rare words.
const starts: List<Text> = [
  ".FOX.", "..AFT", "...OW", "..FUN", "..TIE", "..US.",
  ".KIN.", "...ON", ".LID.", "..ICE", "..OIL", ".HID.",
  "..LIT", "..AT.", "..ILK", "..IN.", ".A...", "..IF.",
]

// `fresh` is a tile that has only the starting word, and `longest` is its best history.
pub type Puzzle {
  pub readonly key number: Int,
  pub readonly start: Text,
  pub readonly fresh: Tile,
  pub readonly longest: List<Face>,
}
  claim @fresh.history.size == 1
  claim @fresh.may_grow_into(@longest) and @fresh.tops_out_at(@longest.size)

// It's none unless `start` is the pattern of a listed word.
pub fn Puzzle.of(number: Int, start: Str, take words: Frozen<Lexicon>) -> Puzzle? {
  claim if result is some(puzzle) {
    puzzle.start == start
      and Face.parse(start) == puzzle.fresh.history[0]
      and identical(puzzle.fresh.lexicon, words)
  }

  fresh = try Tile.start(try Face.parse(start), words)
  Puzzle { number, start, fresh, longest: fresh.best_history() }
}

pub fn all() -> List<Puzzle> {
  words = Frozen.of(lexicon.built_in())
  List.filled_by(
    starts.size,
    i => Puzzle.of(i + 1, starts[i], words) else panic("a start is a listed word"),
  )
}

// How many words the tile can be, counting the one that it starts as.
pub fn Puzzle.target(self) -> Int {
  claim @fresh.tops_out_at(result)

  @longest.size
}

// Whether a tile began as this puzzle's fresh one.
pub spec fn Puzzle.began(self, tile: Tile) -> Bool {
  identical(tile.lexicon, @fresh.lexicon) and tile.history[0] == @fresh.history[0]
}

// The numbers that a player sees never contradict each other.
pub proof fn numbers_agree(puzzle: Puzzle, tile: Tile) {
  require puzzle.began(tile)
  claim if tile.outlook() returns outlook {
    (tile.history.size <= outlook.reachable <= puzzle.target())
      and (if tile.history.size == 1 { outlook.reachable == puzzle.target() })
      and (if tile.history.size == puzzle.target() { tile.is_finished() })
  }
}
