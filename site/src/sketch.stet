// The next word is tried out in pencil, which can be rubbed out, before it's cut for good.
import ./alphabet { Letter }
import ./face { Face, Scratch, Space, space_count }
import ./glyph { Glyph, Stroke }
import ./tile { Tile }

// The next letter that's chosen goes in the space at `cursor`.
pub data Sketch { pencil: Face = Face {}, cursor: Space = 0 }

// A sketch with no marks, and with its cursor on the word's first letter.
pub fn Sketch.blank(cut: Face) -> Sketch {
  Sketch { cursor: cut.glyphs.find_where(glyph => not glyph.is_empty()) else 0 }
}

// The face that the tile would have if the pencil marks were cut.
pub fn Sketch.over(self, cut: Face) -> Face {
  claim result.keeps(cut) and result.keeps(@pencil)
  claim every space in 0..space_count {
    result.glyphs[space] == cut.glyphs[space].plus(@pencil.glyphs[space])
  }

  // It has no stroke that was neither cut nor pencilled.
  claim every scratch: Scratch {
    if result.bears(scratch) { cut.bears(scratch) or @pencil.bears(scratch) }
  }

  var face = cut
  for space in 0..space_count {
    face.glyphs[space] = cut.glyphs[space].plus(@pencil.glyphs[space])
  }

  face
}

pub fn Sketch.move_cursor(edit self, step: Int) {
  @cursor = (@cursor + step).clamp(0, space_count - 1)
}

// Pencils in a stroke, unless it's been cut already.
pub fn Sketch.draw(edit self, scratch: Scratch, cut: Face) {
  claim every other: Scratch {
    @pencil.bears(other)
      == ((old @pencil).bears(other) or (other == scratch and not cut.bears(other)))
  }

  @cursor = scratch.space
  edit glyph = @pencil.glyphs[scratch.space]
  if not cut.has(scratch) { glyph = glyph.plus(Glyph.of([scratch.stroke])) }
}

pub fn Sketch.rub_out(edit self, scratch: Scratch) {
  @cursor = scratch.space
  edit glyph = @pencil.glyphs[scratch.space]
  glyph = glyph.minus(Glyph.of([scratch.stroke]))
}

pub fn Sketch.toggle(edit self, scratch: Scratch, cut: Face) {
  if @pencil.has(scratch) { @rub_out(scratch) } else { @draw(scratch, cut) }
}

// Pencils in a letter and moves on. It returns false if the letter lacks a stroke that's cut there.
pub fn Sketch.write(edit self, letter: Letter, cut: Face) -> Bool {
  spec space = old @cursor
  claim result == every stroke: Stroke {
    if cut.glyphs[space].bears(stroke) { letter.glyph().bears(stroke) }
  }

  claim if result {
    cut.glyphs[space].plus(@pencil.glyphs[space]) == letter.glyph()
  } else {
    self == old self
  }

  claim every other in 0..space_count {
    other == space or @pencil.glyphs[other] == (old @pencil).glyphs[other]
  }

  beneath = cut.glyphs[@cursor]
  if not letter.glyph().contains(beneath) { return false }
  @pencil.glyphs[@cursor] = letter.glyph().minus(beneath)
  @move_cursor(1)
  true
}

// Rubs out the cursor's space, or the one before it if that has no pencil marks.
pub fn Sketch.back_up(edit self) {
  if @pencil.glyphs[@cursor].is_empty() { @move_cursor(-1) }
  @pencil.glyphs[@cursor] = Glyph {}
}

// Rubs out each space that doesn't match the goal, and pencils in one more of the goal's letters.
pub fn Sketch.step_toward(edit self, goal: Face, cut: Face) {
  var has_stepped = false
  for space in 0..space_count {
    wanted = goal.glyphs[space].minus(cut.glyphs[space])
    if @pencil.glyphs[space] == wanted { continue }
    @pencil.glyphs[space] = Glyph {}
    if has_stepped or wanted.is_empty() { continue }
    @pencil.glyphs[space] = wanted
    @cursor = space
    has_stepped = true
  }
}

pub type Verdict = blank | not_a_letter(Space) | has_gap | unlisted(Text) | can_follow(Text)

// Whether the sketch is a word that can follow, and if it isn't, why. Such a word may still not be
// ready to cut, after a slip in typing, which `Draft.ready_word` knows about.
pub fn Sketch.verdict(self, tile: Tile) -> Verdict {
  claim (result is :can_follow(_)) == tile.may_become(@over(tile.latest()))
  claim (result is :blank) == (@over(tile.latest()) == tile.latest())

  face = @over(tile.face())
  if tile.allows(face) { return :can_follow(face.word()) }
  if face == tile.face() { return :blank }
  if face.glyphs.find_where(is_scribble) is some(space) { return :not_a_letter(space) }
  if face.word().has(' ') { :has_gap } else { :unlisted(face.word()) }
}

fn is_scribble(glyph: Glyph) -> Bool { not glyph.is_empty() and alphabet.letter_of(glyph) is none }
