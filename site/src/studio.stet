// Which start the player has chosen, and its tile in play.
import storage
import ./puzzles { Puzzle }
import ./saves
import ./sent

pub var shelf = puzzles.shelf()
pub live words = @shelf[0].fresh.lexicon
pub live own_starts = saves.progress.own_starts()

live chosen = storage.slot<Text>("chosen", "")

pub live puzzle = @shelf.first_where(it => it.start == @chosen.value)
  else (Puzzle.from_pattern(@chosen.value, @words) else @shelf[0])

// This is the only tile that can be cut. viewing.stet may put another on the bench in its place.
pub live tile_in_play = saves.progress.tile(@puzzle)
pub live outlook = @tile_in_play.outlook()

pub fn choose(choice: Puzzle) {
  sent.forget_unless_from(choice)
  @chosen.set(choice.start)
}

// Chooses a start, and brings the player to its tile.
pub fn go_to(choice: Puzzle) {
  choose(choice)
  Window.scroll_to("top")
  Window.focus("tile")
}

pub fn choose_next() {
  choose(@shelf[saves.progress.next_position(@puzzle, @shelf)])
}
