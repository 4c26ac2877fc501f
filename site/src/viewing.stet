// Which tile is on the bench. That's the one in play, unless a best or a sent one is being viewed.
import ./link
import ./saves
import ./sent
import ./studio

// The tiles that can be looked at, but not changed.
pub type Exhibit = best | sent

// The one that's being viewed. Each tab has its own, and it isn't saved.
pub var exhibit: Exhibit? = none

pub live viewable_best_tile = saves.progress.viewable_best(studio.puzzle)

// This is private, so that the page is given the sent tile's words only once they may be shown.
live sent_tile = link.tile_in(sent.code, studio.puzzle)
pub live sent_word_count = @sent_tile?.history.size
pub live viewable_sent_tile = saves.progress.viewable_sent(studio.puzzle, @sent_tile)

live exhibited_tile = match @exhibit {
  some(:best) => @viewable_best_tile
  some(:sent) => @viewable_sent_tile
  none => none
}

pub live tile_on_bench = @exhibited_tile else studio.tile_in_play

// The viewing ends when any tab chooses another tile, or is sent one.
task end_old_viewing {
  restart on studio.puzzle.start, sent.code

  stop()
}

// It also ends when another tab makes the tile in play the best.
task end_empty_viewing {
  run while @exhibit is not none and @exhibited_tile is none

  stop()
}

pub fn start(exhibit: Exhibit) {
  claim never uses Storage

  @exhibit = exhibit
}

pub fn stop() {
  claim never uses Storage

  @exhibit = none
}
