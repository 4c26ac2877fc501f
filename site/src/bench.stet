// What the player is doing to the tile. None of it is saved until a word is cut.
import widgets/dialog
import ./alphabet { Letter }
import ./draft { Draft }
import ./face { Face, Scratch }
import ./playback
import ./point { Point }
import ./puzzles { Puzzle }
import ./saves
import ./studio
import ./tile { Tile }
import ./tracing { Trail }
import ./viewing

var draft = Draft(studio.tile_in_play)

tested claim @draft.tile.history == studio.tile_in_play.history
tested claim if viewing.exhibit is not none { @sketch.pencil == Face {} }

// A tile that can be pencilled shows its last word.
tested claim if @is_workable {
  playback.frame.word_count == studio.tile_in_play.history.size and not playback.is_held
}

// The pencil marks that the last hint left.
var hinted: Face? = none

pub live sketch = @draft.sketch
pub live misfit = @draft.misfit
pub live typed = @draft.typed()
pub live slip = @draft.slip()
pub live ready_word = @draft.ready_word()
pub live is_showing_hint = @hinted == @sketch.pencil
pub live face = studio.tile_in_play.face()
pub live is_workable = viewing.exhibit is none and not studio.tile_in_play.is_finished()
pub live verdict = @sketch.verdict(studio.tile_in_play)

// The tile that trying again from the held word would give. A sent tile isn't the player's to use.
pub live rewound = if playback.is_held and viewing.exhibit != :sent {
  viewing.tile_on_bench.rewound_to(playback.frame.word_count)
} else {
  none
}

// The scratches that are in the misfit's way.
pub live clashes = if @misfit is some(letter) { scratches_outside(letter) } else { Face {} }

fn scratches_outside(letter: Letter) -> Face {
  var outside = Face {}
  outside.glyphs[@sketch.cursor] = @face.glyphs[@sketch.cursor].minus(letter.glyph())
  outside
}

// A sketch belongs to one word of one tile. That can change in another tab, as well as in this one.
task clear_old_sketch {
  restart on studio.tile_in_play.history, viewing.exhibit

  rub_out()
}

// Chooses a start, and brings the player to its tile.
pub fn go_to(puzzle: Puzzle) {
  studio.choose(puzzle)
  Window.scroll_to("top")
  Window.focus("tile")
}

pub fn type_letter(letter: Letter) { @draft.type_letter(letter) }

pub fn write(letter: Letter) { @draft.write(letter) }

pub fn draw(edit trail: Trail, point: Point) {
  @draft.revise((edit it, cut) => trail.draw_to(point, edit it, cut))
}

pub fn toggle(scratch: Scratch) { @draft.revise((edit it, cut) => it.toggle(scratch, cut)) }

pub fn move_cursor(step: Int) { @draft.revise((edit it, _) => it.move_cursor(step)) }

pub fn back_up() { @draft.back_up() }

pub fn rub_out() {
  @hinted = none
  @draft = Draft(studio.tile_in_play)
}

pub fn hint() {
  goal = studio.outlook.hint else return
  @draft.hint(goal)
  @hinted = @sketch.pencil
}

// While the page is opening, a cut has to wait. It's dropped if its word is then no longer ready.
pub action cut() {
  skip if running

  word = copy @ready_word else return
  await saves.until_restored()
  if viewing.exhibit is not none or @ready_word != word { return }
  if saves.cut(studio.puzzle, word) { playback.show_cut() }
}

pub action start_afresh() {
  skip if running

  // Another tab may change either of these while the question is open.
  puzzle = copy studio.puzzle
  seen = copy studio.tile_in_play
  if not await may_scrap(seen) { return }
  await saves.until_restored()
  if viewing.exhibit is not none { return }
  saves.start_afresh(puzzle, seen)
  Window.focus("tile")
}

fn may_scrap(seen: Tile) -> Bool {
  if seen.is_finished() { return true }
  detail = "You'll begin again from {seen.history[0].word()}, on new clay."
  await dialog.confirm("Scrap this tile?", detail: detail, accept: "Scrap it", decline: "Keep it")
}

pub action try_again_from(rewound: Tile) {
  skip if running

  puzzle = copy studio.puzzle
  seen = copy studio.tile_in_play
  if not await may_replace(seen, rewound) { return }
  await saves.until_restored()
  viewing.stop()
  saves.try_again_from(puzzle, seen, rewound)
  Window.scroll_to("top")
  Window.focus("tile")
}

// While the best tile is being viewed, an unfinished one may be in play, out of sight.
fn may_replace(seen: Tile, rewound: Tile) -> Bool {
  if seen.is_finished() or rewound.history.starts_with(seen.history) { return true }
  detail = "It reads {seen.face().word()}, and isn't finished. You'll begin again from "
    + "{rewound.face().word()}, on new clay. Your best tile is kept."

  question = "Scrap the tile in play?"
  await dialog.confirm(question, detail: detail, accept: "Scrap it", decline: "Keep it")
}
