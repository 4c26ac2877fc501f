// The pencil on the tile in play. None of it is saved, and moves.stet does the cutting.
import ./alphabet { Letter }
import ./draft { Draft }
import ./face { Face, Scratch }
import ./playback
import ./point { Point }
import ./studio
import ./tracing { Trail }
import ./viewing

var draft = Draft(studio.tile_in_play)

tested claim @draft.tile.history == studio.tile_in_play.history
tested claim if viewing.exhibit is not none { @sketch.pencil == Face {} }

// A tile that can be pencilled shows its last word.
tested claim if @is_workable {
  playback.frame.word_count == studio.tile_in_play.history.size and not playback.is_held
}

pub live sketch = @draft.sketch
pub live status = @draft.status()
pub live typed = @draft.typed()
pub live has_slipped = @draft.slip() is not none
pub live ready_word = @draft.ready_word()
pub live face = studio.tile_in_play.face()
pub live is_workable = viewing.exhibit is none and not studio.tile_in_play.is_finished()
pub live can_rub_out = @typed != "" or @sketch.over(@face) != @face

// The scratches that are in the way of a letter that was just refused.
pub live clashes = if @status is :refused(letter) { scratches_outside(letter) } else { Face {} }

fn scratches_outside(letter: Letter) -> Face {
  var outside = Face {}
  outside.glyphs[@sketch.cursor] = @face.glyphs[@sketch.cursor].minus(letter.glyph())
  outside
}

// A sketch belongs to one word of one tile. That can change in another tab, as well as in this one.
task clear_old_sketch {
  restart on studio.tile_in_play.history, viewing.exhibit

  rub_out()
}

pub fn type_letter(letter: Letter) { @draft.type_letter(letter) }

pub fn write(letter: Letter) { @draft.write(letter) }

pub fn draw(edit trail: Trail, point: Point) {
  @draft.revise((edit it, cut) => trail.draw_to(point, edit it, cut))
}

pub fn toggle(scratch: Scratch) { @draft.revise((edit it, cut) => it.toggle(scratch, cut)) }

pub fn move_cursor(step: Int) { @draft.revise((edit it, _) => it.move_cursor(step)) }

pub fn back_up() { @draft.back_up() }

pub fn rub_out() { @draft = Draft(studio.tile_in_play) }

pub fn hint() { @draft.hint(studio.outlook.hint else return) }
