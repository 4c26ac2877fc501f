// The starting words, and their targets.
import ./face { Face, pattern_reads_back }
import ./lexicon { Lexicon }
import ./tile { Tile }

// Each of these has a longest chain that needs none of the rare words.
pub const starts: List<Text> = [
  ".FOX.", "..AFT", "...OW", "..FUN", "..TIE", "..US.",
  ".KIN.", "...ON", ".LID.", "..ICE", "..OIL", ".HID.",
  "..LIT", "..AT.", "..ILK", "..IN.", ".A...", "..IF.",
]

// `fresh` is a tile that has only the starting word, and `longest` is its best history. Its tiles
// are saved under `start`.
pub type Puzzle {
  pub readonly key start: Text,
  pub readonly fresh: Tile,
  pub readonly longest: List<Face>,
}
  claim @fresh.history.size == 1 and @start == @fresh.history[0].pattern()
  claim @fresh.may_grow_into(@longest) and @fresh.tops_out_at(@longest.size)

// A start is a listed word, in a place where another can follow it.
pub spec fn is_start(face: Face, words: Lexicon) -> Bool {
  words.faces.has(face) and any next in words.faces { next.builds_on(face) }
}

pub fn Puzzle.at(start: Face, take words: Frozen<Lexicon>) -> Puzzle? {
  claim (result is not none) == is_start(start, words)
  claim if result is some(puzzle) {
    puzzle.fresh.history[0] == start and identical(puzzle.fresh.lexicon, words)
  }

  fresh = try Tile.start(start, words)
  if fresh.is_finished() { return none }
  Puzzle { start: start.pattern(), fresh, longest: fresh.best_history() }
}

// It's none unless `start` is the pattern of a start.
pub fn Puzzle.of(start: Str, take words: Frozen<Lexicon>) -> Puzzle? {
  claim if result is some(puzzle) {
    Face.parse(start) == puzzle.fresh.history[0] and identical(puzzle.fresh.lexicon, words)
  }

  Puzzle.at(try Face.parse(start), words)
}

// The 18 on the first shelf.
pub fn all() -> List<Puzzle> {
  words = Frozen.of(lexicon.built_in())
  starts.map(start => Puzzle.of(start, words) else panic("a word can follow each start"))
}

// Its place on the first shelf, if it has one.
pub fn Puzzle.position(self) -> Int? { starts.find(@start) }

// This makes its edges, specks and glaze its own, and the same for everyone.
pub fn Puzzle.seed(self) -> Int {
  if @position() is some(position) { return position + 1 }
  var seed = 0
  for byte in @start.bytes { seed = (seed * 31 + byte) % 9973 }
  seed
}

// How many words the tile can be, counting the one that it starts as.
pub fn Puzzle.target(self) -> Int {
  claim @fresh.tops_out_at(result)

  @longest.size
}

// Whether a tile began as this puzzle's fresh one.
pub spec fn Puzzle.began(self, tile: Tile) -> Bool {
  identical(tile.lexicon, @fresh.lexicon) and tile.history[0] == @fresh.history[0]
}

// However they were reached, two puzzles share their saved tiles just when they have the same word
// in the same place.
pub proof fn a_start_has_one_name(a: Puzzle, b: Puzzle) {
  claim (a.start == b.start) == (a.fresh.history[0] == b.fresh.history[0])

  pattern_reads_back(a.fresh.history[0])
  pattern_reads_back(b.fresh.history[0])
}

// The numbers that a player sees never contradict each other.
pub proof fn numbers_agree(puzzle: Puzzle, tile: Tile) {
  require puzzle.began(tile)
  claim if tile.outlook() returns outlook {
    (tile.history.size <= outlook.reachable <= puzzle.target())
      and (if tile.history.size == 1 { outlook.reachable == puzzle.target() })
      and (if tile.history.size == puzzle.target() { tile.is_finished() })
  }
}
