// What's kept between visits. Words are saved as patterns, and are cut again when they're read, so
// nothing in the browser's storage can make a tile that breaks the rules.
import json { Json }
import ./face { Face, pattern_reads_back }
import ./puzzles { Puzzle }
import ./tile { Tile }

// Both maps go from a puzzle's start to the words that were cut after it. `working` has the tiles
// that are in play, in the order of their first cuts, and `best` has the longest of the finished
// ones.
pub data Progress { working: Map<Text, List<Text>> = Map(), best: Map<Text, List<Text>> = Map() }
pub Progress is Json

pub fn Progress.tile(self, puzzle: Puzzle) -> Tile {
  claim terminates
  claim never panics
  claim puzzle.began(result)

  recut(puzzle, @working.get(puzzle.start) else return puzzle.fresh)
}

// It was finished when it was saved, though a word that's been listed since may follow it.
pub fn Progress.best_tile(self, puzzle: Puzzle) -> Tile? {
  claim terminates
  claim never panics
  claim if result is some(best) { puzzle.began(best) }

  recut(puzzle, try @best.get(puzzle.start))
}

// The best tile, unless it's the one in play.
pub fn Progress.viewable_best(self, puzzle: Puzzle) -> Tile? {
  claim if @best_tile(puzzle) is some(best) and best.history != @tile(puzzle).history {
    result?.history == best.history
  } else {
    result is none
  }

  best = try @best_tile(puzzle)
  if best.history == @tile(puzzle).history { none } else { best }
}

// A sent tile stays hidden until the player has a best tile from its start.
pub fn Progress.viewable_sent(self, puzzle: Puzzle, take sent: Tile?) -> Tile? {
  claim if @best_tile(puzzle) is none { result is none } else { identical(result, sent) }

  if @best_tile(puzzle) is none { none } else { sent }
}

// What a link to the tile holds. That's its whole chain if it's finished or the best, and else just
// its start.
pub fn Progress.chain_to_share(self, puzzle: Puzzle, tile: Tile) -> List<Face> {
  claim if tile.is_finished() or @best_tile(puzzle)?.history == tile.history {
    result == tile.history
  } else {
    result == [tile.history[0]]
  }

  is_best = @best_tile(puzzle)?.history == tile.history
  if is_best or tile.is_finished() { tile.history } else { [tile.history[0]] }
}

pub fn Progress.is_mastered(self, puzzle: Puzzle) -> Bool {
  claim result == (@best_tile(puzzle) is some(best) and best.history.size == puzzle.target())

  @record(puzzle) == puzzle.target()
}

// The second shelf has the starts that have been cut and aren't on the first, with the newest
// first.
pub fn Progress.own_starts(self) -> List<Text> {
  claim every start: Text {
    result.has(start) == (@working.has(start) and not puzzles.shelf_starts.has(start))
  }

  @working.keys().filter(start => not puzzles.shelf_starts.has(start)).reversed()
}

// Where "Next tile" goes on the first shelf.
pub fn Progress.next_position(self, current: Puzzle, shelf: [Puzzle]) -> Int {
  require shelf.size > 0
  claim 0 <= result < shelf.size

  // From a start that isn't there, it's the first that lacks its longest chain, or else the first.
  claim if shelf.all(puzzle => puzzle.start != current.start) {
    (every i in 0..result { @is_mastered(shelf[i]) })
      and if @is_mastered(shelf[result]) {
        result == 0 and shelf.all(puzzle => @is_mastered(puzzle))
      }
  }

  if shelf.find_where(puzzle => puzzle.start == current.start) is some(position) {
    return (position + 1) % shelf.size
  }

  shelf.find_where(puzzle => not @is_mastered(puzzle)) else 0
}

fn Progress.record(self, puzzle: Puzzle) -> Int {
  @best_tile(puzzle).map(best => best.history.size) else 0
}

// Whatever is saved for any other puzzle is just as it was.
pub spec fn Progress.differs_only_in(self, earlier: Progress, puzzle: Puzzle) -> Bool {
  every start: Text {
    if start != puzzle.start {
      @working.get(start) == earlier.working.get(start)
        and @best.get(start) == earlier.best.get(start)
    }
  }
}

pub proof fn other_tiles_are_left_alone(
  now: Progress,
  earlier: Progress,
  changed: Puzzle,
  other: Puzzle,
) {
  require now.differs_only_in(earlier, changed) and other.start != changed.start
  claim identical(now.tile(other), earlier.tile(other))
  claim identical(now.best_tile(other), earlier.best_tile(other))
}

// `saved` may have been cut under any word list. It's read back with each word that's still listed.
pub proof fn words_outlast_their_list(progress: Progress, puzzle: Puzzle, saved: Tile) {
  require saved.history[0] == puzzle.fresh.history[0]
  claim if progress.working.get(puzzle.start) is some(patterns) and spell(patterns, saved.history) {
    progress.tile(puzzle).history == still_listed(saved.history, puzzle)
  }

  claim if progress.best.get(puzzle.start) is some(patterns) and spell(patterns, saved.history) {
    progress.best_tile(puzzle)?.history == still_listed(saved.history, puzzle)
  }
}

// So as long as words are only added, it's read back whole, and no scratch is taken back.
pub proof fn added_words_take_nothing_back(progress: Progress, puzzle: Puzzle, saved: Tile) {
  require saved.history[0] == puzzle.fresh.history[0]
  require every face in saved.lexicon.faces { puzzle.fresh.lexicon.faces.has(face) }
  claim if progress.working.get(puzzle.start) is some(patterns) and spell(patterns, saved.history) {
    progress.tile(puzzle).history == saved.history
  }

  claim if progress.best.get(puzzle.start) is some(patterns) and spell(patterns, saved.history) {
    progress.best_tile(puzzle)?.history == saved.history
  }

  words_outlast_their_list(progress, puzzle, saved)
}

// The history begins at the puzzle's start and only adds strokes, whether or not its words are
// listed.
spec fn grows_from(history: [Face], puzzle: Puzzle) -> Bool {
  history.first() == puzzle.fresh.history[0]
    and every i in 1..history.size { history[i].builds_on(history[i - 1]) }
}

spec fn still_listed(history: [Face], puzzle: Puzzle) -> [Face] {
  history.filter(face => puzzle.fresh.lexicon.faces.has(face))
}

// Returns false if the cut is refused.
pub fn Progress.cut(edit self, puzzle: Puzzle, next: Face) -> Bool {
  spec was = (old self).tile(puzzle)
  claim result == was.may_become(next)
  claim if result {
    @tile(puzzle).history == was.history + [next]
  } else {
    identical(self, old self)
  }

  claim @differs_only_in(old self, puzzle)

  // A start joins those that have been cut at its first cut, as the newest, and none leaves.
  claim if result and not (old @working).has(puzzle.start) {
    @working.keys() == (old @working).keys() + [puzzle.start]
  } else {
    @working.keys() == (old @working).keys()
  }

  // What's saved spells out the tile, so that another version can read it too.
  claim if result {
    @working.get(puzzle.start) is some(saved)
      and spell(saved, was.history + [next])
      and (@best.get(puzzle.start) == saved
        or @best.get(puzzle.start) == (old @best).get(puzzle.start))
  }

  // A best tile is never lost, and never gets shorter.
  claim if (old self).best_tile(puzzle) is some(earlier) and @best_tile(puzzle) returns now {
    now is some(best) and best.history.size >= earlier.history.size
  }

  // It's replaced just when this cut finishes a tile that's at least as long.
  claim if result
      and @tile(puzzle).is_finished()
      and was.history.size + 1 >= ((old self).best_tile(puzzle)?.history.size else 0) {
    @best_tile(puzzle)?.history == @tile(puzzle).history
  } else {
    identical(@best_tile(puzzle), (old self).best_tile(puzzle))
  }

  var tile = @tile(puzzle)
  if not tile.cut(next) { return false }

  patterns = patterns_of(tile)
  prove grows_from(tile.history, puzzle) and still_listed(tile.history, puzzle) == tile.history

  if tile.is_finished() and tile.history.size >= @record(puzzle) { @best[puzzle.start] = patterns }
  @working[puzzle.start] = patterns
  true
}

// `seen` is the tile that the player meant. Another tab may have changed the saved one since.
pub fn Progress.start_afresh(edit self, puzzle: Puzzle, seen: Tile) {
  spec was = (old self).tile(puzzle)
  claim if was.history == seen.history {
    @tile(puzzle).history == puzzle.fresh.history
  } else {
    identical(self, old self)
  }

  // No word is thrown away unseen.
  claim every face in was.history { seen.history.has(face) or @tile(puzzle).history.has(face) }
  claim identical(@best_tile(puzzle), (old self).best_tile(puzzle))
  claim @differs_only_in(old self, puzzle)
  claim @working.keys() == (old @working).keys()

  if @tile(puzzle).history == seen.history and @working.has(puzzle.start) {
    @working[puzzle.start] = []
  }
}

// Puts `rewound` in play in place of `seen`, unless another tab has changed that one since.
pub fn Progress.try_again_from(edit self, puzzle: Puzzle, seen: Tile, rewound: Tile) {
  spec was = (old self).tile(puzzle)
  claim if was.history != seen.history {
    identical(self, old self)
  } else if puzzle.began(rewound) {
    identical(@tile(puzzle), rewound)
      and @working.get(puzzle.start) is some(saved)
      and spell(saved, rewound.history)
  }

  // No word is thrown away unseen, no best tile is touched, and "Your tiles" keeps its order.
  claim every face in was.history { seen.history.has(face) or @tile(puzzle).history.has(face) }
  claim identical(@best, old @best)
  claim @differs_only_in(old self, puzzle)
  claim (old @working).keys().is_prefix_of(@working.keys())

  if @tile(puzzle).history == seen.history { @working[puzzle.start] = patterns_of(rewound) }
}

// The patterns are those of a history's words, after its first.
spec fn spell(patterns: [Text], history: [Face]) -> Bool {
  history.size == patterns.size + 1
    and every i in 0..patterns.size { Face.parse(patterns[i]) == history[i + 1] }
}

fn patterns_of(tile: Tile) -> List<Text> {
  claim spell(result, tile.history)

  prove every face in tile.history { Face.parse(face.pattern()) == face } by {
    pattern_reads_back(face)
  }

  tile.history[1..].map(face => face.pattern())
}

// A word that can't be cut is passed over, since the later ones still have its scratches.
fn recut(puzzle: Puzzle, patterns: [Text]) -> Tile {
  claim terminates
  claim never panics
  claim puzzle.began(result)
  claim every chain: List<Face> {
    if spell(patterns, chain) and grows_from(chain, puzzle) {
      result.history == still_listed(chain, puzzle)
    }
  }

  var tile = puzzle.fresh
  for at, pattern in patterns {
    invariant puzzle.began(tile)
    invariant every chain: List<Face> {
      if spell(patterns, chain) and grows_from(chain, puzzle) {
        tile.history == still_listed(chain[..at + 1], puzzle) and chain[at].keeps(tile.latest())
      }
    }

    if Face.parse(pattern) is some(face) { _ = tile.cut(face) }
  }

  tile
}
