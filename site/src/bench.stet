// What the player is doing to the tile. None of it is saved until a word is cut.
import ./alphabet { Letter }
import ./face { Face, Scratch }
import ./playback
import ./point { Point }
import ./sketch { Sketch }
import ./studio
import ./tracing { Trail }

pub var sketch = Sketch.blank(studio.tile.face())

// The letter that was just tried in the cursor's space, if it didn't fit.
pub var misfit: Letter? = none

// The pencil marks that the last hint left.
var hinted: Face? = none

pub live is_showing_hint = @hinted == @sketch.pencil
pub live face = studio.tile.face()
pub live is_finished = studio.tile.is_finished()
pub live verdict = @sketch.verdict(studio.tile)

// The scratches that are in the misfit's way.
pub live clashes = if @misfit is some(letter) { scratches_outside(letter) } else { Face {} }

fn scratches_outside(letter: Letter) -> Face {
  var outside = Face {}
  outside.glyphs[@sketch.cursor] = @face.glyphs[@sketch.cursor].minus(letter.glyph())
  outside
}

// A sketch belongs to one word. That can change in another tab, as well as in this one.
task clear_old_sketch {
  restart on @face

  rub_out()
}

pub fn write(letter: Letter) {
  @misfit = if @sketch.write(letter, @face) { none } else { letter }
}

pub fn draw(edit trail: Trail, point: Point) {
  @misfit = none
  trail.draw_to(point, edit @sketch, @face)
}

pub fn toggle(scratch: Scratch) {
  @misfit = none
  @sketch.toggle(scratch, @face)
}

pub fn move_cursor(step: Int) {
  @misfit = none
  @sketch.move_cursor(step)
}

pub fn back_up() {
  @misfit = none
  @sketch.back_up()
}

pub fn rub_out() {
  @misfit = none
  @hinted = none
  @sketch = Sketch.blank(@face)
}

pub fn hint() {
  goal = studio.outlook.hint else return
  @misfit = none
  @sketch.step_toward(goal, @face)
  @hinted = @sketch.pencil
}

pub fn cut() {
  if studio.cut(@sketch.over(@face)) { playback.show_cut() }
}
