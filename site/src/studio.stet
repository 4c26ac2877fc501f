// The player's tiles, and which of them is on the bench.
import storage
import ./link
import ./progress { Progress }
import ./puzzles { Puzzle }
import ./saves

pub var shelf = puzzles.shelf()
pub live words = @shelf[0].fresh.lexicon

live chosen = storage.slot<Text>("chosen", "")

// The code of the link that sent a tile. It's checked again whenever it's read.
live sent_code = storage.slot<Text>("sent", "")

pub live puzzle = @shelf.first_where(it => it.start == @chosen.value)
  else (Puzzle.from_pattern(@chosen.value, @words) else @shelf[0])

pub live tile = saves.progress.tile(@puzzle)
pub live outlook = @tile.outlook()
pub live own_starts = saves.progress.own_starts()
pub live other_best = saves.progress.other_best(@puzzle)

// The page is given the sent tile's words only once they may be shown.
live sent = link.tile_in(@sent_code.value, @puzzle)
pub live sent_word_count = @sent?.history.size
pub live revealed = saves.progress.revealed(@puzzle, @sent)

// The tiles that can be looked at, but not changed.
pub type Exhibit = best | sent

// Each tab has its own, and it isn't saved.
pub var viewing: Exhibit? = none

live viewed = match @viewing {
  some(:best) => @other_best
  some(:sent) => @revealed
  none => none
}

// `tile` is always the one in play, and this is the one on the bench.
pub live shown = @viewed else @tile

// The viewing ends when any tab chooses another tile, or is sent one.
task end_old_viewing {
  restart on @puzzle.start, @sent_code.value

  stop_viewing()
}

// It also ends when another tab makes the tile in play the best.
task end_empty_viewing {
  run while @viewing is not none and @viewed is none

  stop_viewing()
}

pub fn start_viewing(exhibit: Exhibit) {
  claim never uses Storage

  @viewing = exhibit
}

pub fn stop_viewing() {
  claim never uses Storage

  @viewing = none
}

// A tile that was sent from another start is forgotten.
pub fn choose(choice: Puzzle) {
  @sent_code.change(it => if link.tile_in(it, choice) is none { it = "" })
  @chosen.set(choice.start)
}

// Opens a link, or fails with the reason for refusing it.
pub fn receive(code: Str) {
  // No link cuts or scraps a tile.
  claim never uses Progress.cut
  claim never uses Progress.start_afresh
  claim never uses Progress.try_again_from

  choice = link.puzzle_in(code, @words)
  choose(choice)
  if link.tile_in(code, choice) is not none { @sent_code.set(code) }
  stop_viewing()
}

pub fn choose_next() {
  choose(@shelf[saves.progress.next_position(@puzzle, @shelf)])
}
