// The player's tiles, and which of them is on the bench.
import storage
import ./face { Face }
import ./progress { Progress }
import ./puzzles

pub var shelf = puzzles.all()

live saved = storage.slot("progress", Progress {})

pub live puzzle = @shelf[0]
pub live tile = @saved.value.tile(@puzzle)

// The most words that the tile can end up with, after the cuts that it has had.
pub live reachable = @tile.history.size + @tile.best_ending().size - 1

// Returns false if the cut is refused.
pub fn cut(next: Face) -> Bool {
  chosen = @puzzle
  @saved.change(it => it.cut(chosen, next))
}
