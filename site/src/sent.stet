// Remembers the link that sent a tile, until another start is chosen.
import storage
import ./link
import ./puzzles { Puzzle }

live saved_code = storage.slot<Text>("sent", "")

// It's empty if no tile has been sent, and is checked again whenever a tile is read from it.
pub live code = @saved_code.value

pub fn remember(code: Str) { @saved_code.set(code) }

pub fn forget_unless_from(puzzle: Puzzle) {
  @saved_code.change(it => if link.tile_in(it, puzzle) is none { it = "" })
}
