// What's kept between visits. Words are saved as patterns, and are cut again when they're read, so
// nothing in the browser's storage can make a tile that breaks the rules.
import json { Json }
import ./face { Face }
import ./puzzles { Puzzle }
import ./tile { Tile }

// Both maps go from a puzzle's start to the words that were cut after it. `working` has the tiles
// that are in play, and `best` has the longest of the finished ones.
pub data Progress { working: Map<Text, List<Text>> = Map(), best: Map<Text, List<Text>> = Map() }
pub Progress is Json

pub fn Progress.tile(self, puzzle: Puzzle) -> Tile { recut(puzzle, @working) }

pub fn Progress.best_tile(self, puzzle: Puzzle) -> Tile? {
  if not @best.has(puzzle.start) { return none }
  tile = recut(puzzle, @best)
  if tile.is_finished() { tile } else { none }
}

pub fn Progress.is_mastered(self, puzzle: Puzzle) -> Bool { @record(puzzle) == puzzle.target() }

fn Progress.record(self, puzzle: Puzzle) -> Int {
  @best_tile(puzzle).map(best => best.history.size) else 0
}

// Returns false if the cut is refused.
pub fn Progress.cut(edit self, puzzle: Puzzle, next: Face) -> Bool {
  var tile = @tile(puzzle)
  if not tile.cut(next) { return false }

  patterns = tile.history[1..].map(face => face.pattern())
  if tile.is_finished() and tile.history.size >= @record(puzzle) { @best[puzzle.start] = patterns }
  @working[puzzle.start] = patterns
  true
}

pub fn Progress.start_afresh(edit self, puzzle: Puzzle) { @working[puzzle.start] = [] }

fn recut(puzzle: Puzzle, saved: Map<Text, List<Text>>) -> Tile {
  var tile = puzzle.fresh
  patterns = saved.get(puzzle.start) else return tile
  for pattern in patterns {
    face = Face.parse(pattern) else break
    if not tile.cut(face) { break }
  }

  tile
}
