// The player's tiles, and which of them is on the bench.
import storage
import ./face { Face }
import ./progress { Progress }
import ./puzzles { Puzzle }
import ./tile { Tile }

pub var shelf = puzzles.all()

// Of the browser's areas, only :unsent outlasts a crash. Earlier versions saved in :local, and what
// they left there stands in until the first save.
live saved_earlier = storage.slot("progress", Progress {})
live saved = storage.slot("progress", @saved_earlier.value, area: :unsent)
live chosen = storage.slot<Text>("chosen", "")

pub live progress = @saved.value
pub live puzzle = @shelf.first_where(it => it.start == @chosen.value) else @shelf[0]
pub live tile = @progress.tile(@puzzle)
pub live outlook = @tile.outlook()

// Returns false if the cut is refused.
pub fn cut(next: Face) -> Bool {
  current = @puzzle
  @saved.change(it => it.cut(current, next))
}

pub fn start_afresh(choice: Puzzle, seen: Tile) {
  @saved.change(it => it.start_afresh(choice, seen))
}

pub fn choose(choice: Puzzle) { @chosen.set(choice.start) }

// Puzzles are numbered from one, so each one's number is the position of the next.
pub fn choose_next() { choose(@shelf[@puzzle.number % @shelf.size]) }
