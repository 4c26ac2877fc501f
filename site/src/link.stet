// A link's code, which follows its "#". It has the number of words, a dash, and then their patterns
// in hex, so that they can't be read at a glance. The number shows up a link that's been cut short.
import codec
import ./chain { is_chain }
import ./face { Face, space_count }
import ./lexicon { Lexicon }
import ./puzzles { Puzzle, is_start }
import ./tile { Tile }

// The chain begins with the start, and may have nothing else.
pub fn code_of(chain: [Face]) -> Text {
  "{chain.size}-{codec.hex(chain.map(face => face.pattern()).join(""))}"
}

fn chain_in(code: Str) -> List<Face>? {
  claim if result is some(chain) { chain.size > 0 }

  (count, some(digits)) = code.cut('-') else return none
  patterns = try codec.from_hex(digits)
  var chain = List<Face>()
  for pattern in patterns.chunks(space_count) { chain.push(try Face.parse(try pattern.utf8())) }
  if chain.is_empty() or count != "{chain.size}" { none } else { chain }
}

pub type Refusal = unreadable | bad_start | broken_chain

// The start that a link chooses. It's refused unless its whole chain could be played from there.
pub fn puzzle_in(code: Str, take words: Frozen<Lexicon>) -> Puzzle {
  claim succeeds
    == (chain_in(code) is some(chain)
      and is_start(chain[0], words)
      and is_chain(chain, words.faces))
  claim if succeeds { chain_in(code)?.first() == result.fresh.history[0] }

  chain = chain_in(code) else fail Refusal.unreadable
  puzzle = Puzzle.from_face(chain[0], words) else fail Refusal.bad_start
  if played(chain, puzzle) is none { fail Refusal.broken_chain }
  puzzle
}

// The tile that a link sends. It's none unless the link has a chain from this puzzle's start.
pub fn tile_in(code: Str, puzzle: Puzzle) -> Tile? {
  claim if chain_in(code) is some(chain) and chain.size > 1 and puzzle.fresh.may_grow_into(chain) {
    result is some(tile) and tile.history == chain and puzzle.began(tile)
  } else {
    result is none
  }

  tile = try played(try chain_in(code), puzzle)
  if tile.history.size > 1 { tile } else { none }
}

// Unlike a saved tile, a sent one is refused whole if any of its words can't be cut.
fn played(chain: [Face], puzzle: Puzzle) -> Tile? {
  claim (result is not none) == puzzle.fresh.may_grow_into(chain)
  claim if result is some(tile) { tile.history == chain and puzzle.began(tile) }

  if chain.first() != puzzle.fresh.face() { return none }
  var tile = puzzle.fresh
  for face in chain[1..] {
    if not tile.cut(face) { return none }
  }

  tile
}
