// The starting words, and their targets.
import ./face { Face, pattern_reads_back }
import ./lexicon { Lexicon }
import ./tile { Tile }

// The 18 starts on the first shelf. Each has a longest chain that needs none of the rare words.
pub const shelf_starts: List<Text> = [
  ".FOX.", "..AFT", "...OW", "..FUN", "..TIE", "..US.",
  ".KIN.", "...ON", ".LID.", "..ICE", "..OIL", ".HID.",
  "..LIT", "..AT.", "..ILK", "..IN.", ".A...", "..IF.",
]

// `fresh` is a tile that has only the starting word, and `longest` is its best history. `start` is
// that word's pattern, which its tiles are saved under.
pub type Puzzle {
  pub readonly key start: Text,
  pub readonly fresh: Tile,
  pub readonly longest: List<Face>,
}
  claim @fresh.history.size == 1 and @start == @fresh.history[0].pattern()
  claim @fresh.may_grow_into(@longest) and @fresh.tops_out_at(@longest.size)

// A start is a listed word, in a place where another can follow it.
pub spec fn is_start(face: Face, words: Lexicon) -> Bool {
  words.faces.has(face) and any next in words.faces { next.builds_on(face) }
}

pub fn Puzzle.from_face(face: Face, take words: Frozen<Lexicon>) -> Puzzle? {
  claim (result is not none) == is_start(face, words)
  claim if result is some(puzzle) {
    puzzle.fresh.history[0] == face and identical(puzzle.fresh.lexicon, words)
  }

  fresh = try Tile.start(face, words)
  if fresh.is_finished() { return none }
  Puzzle { start: face.pattern(), fresh, longest: fresh.best_history() }
}

// It's none unless the pattern, such as ".FOX.", is that of a start. It may be in either case, but
// the puzzle's `start` is always in capitals.
pub fn Puzzle.from_pattern(pattern: Str, take words: Frozen<Lexicon>) -> Puzzle? {
  claim if result is some(puzzle) {
    Face.parse(pattern) == puzzle.fresh.history[0] and identical(puzzle.fresh.lexicon, words)
  }

  Puzzle.from_face(try Face.parse(pattern), words)
}

pub fn shelf() -> List<Puzzle> {
  words = Frozen.of(lexicon.built_in())
  shelf_starts.map(
    start => Puzzle.from_pattern(start, words) else panic("a word can follow each start")
  )
}

// Its place on the first shelf, if it has one.
pub fn Puzzle.shelf_position(self) -> Int? { shelf_starts.find(@start) }

// This makes its edges, specks and glaze its own, and the same for everyone.
pub fn Puzzle.seed(self) -> Int {
  if @shelf_position() is some(position) { return position + 1 }
  var seed = 0
  for byte in @start.bytes { seed = (seed * 31 + byte) % 9973 }
  seed
}

// How many words the tile can be, counting the one that it starts as.
pub fn Puzzle.target(self) -> Int {
  claim @fresh.tops_out_at(result)

  @longest.size
}

// Whether a tile began as this puzzle's fresh one.
pub spec fn Puzzle.began(self, tile: Tile) -> Bool {
  identical(tile.lexicon, @fresh.lexicon) and tile.history[0] == @fresh.history[0]
}

// However they were reached, two puzzles share their saved tiles just when they have the same word
// in the same place.
pub proof fn a_start_has_one_name(a: Puzzle, b: Puzzle) {
  claim (a.start == b.start) == (a.fresh.history[0] == b.fresh.history[0])

  pattern_reads_back(a.fresh.history[0])
  pattern_reads_back(b.fresh.history[0])
}

// The numbers that a player sees never contradict each other.
pub proof fn numbers_agree(puzzle: Puzzle, tile: Tile) {
  require puzzle.began(tile)
  claim if tile.outlook() returns outlook {
    (tile.history.size <= outlook.reachable <= puzzle.target())
      and (if tile.history.size == 1 { outlook.reachable == puzzle.target() })
      and (if tile.history.size == puzzle.target() { tile.is_finished() })
  }
}
