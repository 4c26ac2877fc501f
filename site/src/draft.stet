// A sketch on a tile, and the letters that were typed to make it.
import ./alphabet { Letter }
import ./face { Face, Space, space_count }
import ./glyph { Glyph, Stroke }
import ./sketch { Sketch }
import ./tile { Tile }

// Letters that were typed one after another, beginning with no pencil or straight after a hint, and
// with the cursor at `start`. It has those that didn't fit too.
data Run { start: Space, letters: List<Letter> }

// The face has the run's letters, from the space `first` on, and nothing else.
spec fn Run.spells(self, face: Face, first: Int) -> Bool {
  first + @letters.size <= space_count and every space in 0..space_count {
    if first <= space < first + @letters.size {
      face.glyphs[space] == @letters[space - first].glyph()
    } else {
      face.glyphs[space] == Glyph {}
    }
  }
}

// The face has the run's letters, from the space `first` on, and may have others too.
spec fn Run.stands_in(self, face: Face, first: Int) -> Bool {
  first + @letters.size <= space_count
    and every i in 0..@letters.size { face.glyphs[first + i] == @letters[i].glyph() }
}

spec fn Run.can_follow_at(self, first: Int, tile: Tile) -> Bool {
  any word: Face { @spells(word, first) and tile.may_become(word) }
}

// A word starts where its run began if it can, and else as far left as it can.
spec fn Run.prefers(self, chosen: Int, other: Int) -> Bool {
  chosen == @start or (other != @start and chosen <= other)
}

fn Run.face_from(self, first: Space) -> Face? {
  claim every face: Face { (result == face) == @spells(face, first) }

  if first + @letters.size > space_count { return none }
  var face = Face {}
  for i, letter in @letters { face.glyphs[first + i] = letter.glyph() }
  face
}

// The space where the run starts, as a word that can follow. It's none if it isn't such a word.
fn Run.place(self, tile: Tile) -> Space? {
  claim if result is some(first) { @can_follow_at(first, tile) }
  claim every first in 0..space_count {
    if @can_follow_at(first, tile) { result is some(chosen) and @prefers(chosen, first) }
  }

  if @can_start_at(@start, tile) { return @start }
  for first in 0..space_count {
    if @can_start_at(first, tile) { return first }
  }

  none
}

fn Run.can_start_at(self, first: Space, tile: Tile) -> Bool {
  claim result == @can_follow_at(first, tile)

  @face_from(first) is some(word) and tile.allows(word)
}

// Why a run's letters can't just fill the spaces from where it began.
pub type Slip = misfit(Letter) | overrun

// Each letter has a space of its own, and has every stroke that's cut there.
spec fn Run.fits(self, cut: Face) -> Bool {
  @start + @letters.size <= space_count and every i in 0..@letters.size {
    every stroke: Stroke {
      if cut.glyphs[@start + i].bears(stroke) { @letters[i].glyph().bears(stroke) }
    }
  }
}

// The first thing that went wrong.
fn Run.slip(self, cut: Face) -> Slip? {
  claim (result is none) == @fits(cut)

  for i, letter in @letters {
    if @start + i >= space_count { return :overrun }
    if not letter.glyph().contains(cut.glyphs[@start + i]) { return :misfit(letter) }
  }

  none
}

// Fills spaces one at a time. The last letter comes back too, if it didn't fit.
fn Run.written_from(self, first: Space, cut: Face) -> (Sketch, Letter?) {
  claim if @face_from(first) is some(word) and word.keeps(cut) {
    result.0.over(cut) == word and result.1 is none
  }

  claim if first == @start and @fits(cut) { @stands_in(result.0.over(cut), first) }

  var sketch = Sketch { cursor: first }
  var misfit: Letter? = none
  for at, letter in @letters {
    invariant if @face_from(first) is some(word) and word.keeps(cut) {
      misfit is none
        and sketch.cursor == min(first + at, space_count - 1)
        and every space in 0..space_count {
          cut.glyphs[space].plus(sketch.pencil.glyphs[space])
            == if space < first + at { word.glyphs[space] } else { cut.glyphs[space] }
        }
    }

    invariant if first == @start and @fits(cut) {
      sketch.cursor == min(first + at, space_count - 1) and every i in 0..at {
        cut.glyphs[first + i].plus(sketch.pencil.glyphs[first + i]) == @letters[i].glyph()
      }
    }

    misfit = if sketch.write(letter, cut) { none } else { letter }
  }

  (sketch, misfit)
}

pub type Draft {
  pub readonly tile: Tile,
  pub readonly sketch: Sketch,
  // The letter that was just tried in the cursor's space, if it didn't fit.
  pub readonly misfit: Letter? = none,
  run: Run? = none,
  // Whether a hint was the last thing to change the pencil or the cursor.
  is_hinted: Bool = false,
}
  // If the run spells a word that can follow, then that word is what a cut would make.
  claim if @run is some(run) and any first in 0..space_count { run.can_follow_at(first, @tile) } {
    shown = @sketch.over(@tile.latest())
    @tile.may_become(shown) and any first in 0..space_count { run.spells(shown, first) }
  }
  // Of the places where that word can stand, it's in the one that the run prefers.
  claim every other in 0..space_count {
    if @run is some(run) and run.can_follow_at(other, @tile) {
      any first in 0..space_count {
        run.spells(@sketch.over(@tile.latest()), first) and run.prefers(first, other)
      }
    }
  }
  // Otherwise, if its letters all fit, they stand where it began.
  claim if @run is some(run)
      and run.fits(@tile.latest())
      and every first in 0..space_count { not run.can_follow_at(first, @tile) } {
        run.stands_in(@sketch.over(@tile.latest()), run.start)
      }

pub fn Draft.new(take tile: Tile) -> Draft {
  claim result.run is none and not result.is_hinted and result.sketch.pencil == Face {}

  Draft { sketch: Sketch.blank(tile.face()), tile }
}

// The run's letters, in capitals. It's empty if there's no run.
pub fn Draft.typed(self) -> Text {
  (@run?.letters else []).map(letter => letter.capital()).join("")
}

// What's wrong with the run, unless it spells a word that can follow.
pub fn Draft.slip(self) -> Slip? {
  claim (result is not none) == @has_slipped()

  run = try @run
  if run.place(@tile) is none { run.slip(@tile.face()) } else { none }
}

spec fn Draft.has_slipped(self) -> Bool {
  @run is some(run)
    and not run.fits(@tile.latest())
    and every first in 0..space_count { not run.can_follow_at(first, @tile) }
}

// The word that a cut would make. It's none if nothing can be cut.
pub fn Draft.ready_word(self) -> Face? {
  spec shown = @sketch.over(@tile.latest())
  claim if @tile.may_become(shown) and not @has_slipped() {
    result == shown
  } else {
    result is none
  }

  // No letter of a run is ever dropped from the word that's cut, or written over.
  claim if result is some(word) and @run is some(run) {
    any first in 0..space_count { run.stands_in(word, first) }
  }

  word = @sketch.over(@tile.face())
  if @slip() is none and @tile.allows(word) { word } else { none }
}

pub fn Draft.type_letter(edit self, letter: Letter) {
  // The run has each letter that's typed, whether or not it fits.
  claim if old @run is some(was) {
    @run is some(run) and run.start == was.start and run.letters == was.letters + [letter]
  } else if (old @sketch).pencil == Face {} or old @is_hinted {
    @run is some(run) and run.start == (old @sketch).cursor and run.letters == [letter]
  } else {
    @run is none
  }

  if @run is some(run) {
    @show(Run { ..run, letters: run.letters + [letter] })
  } else if @sketch.pencil == Face {} or @is_hinted {
    @show(Run { start: @sketch.cursor, letters: [letter] })
  } else {
    @write(letter)
  }
}

// Takes back the run's last letter, or rubs out a space if there's no run.
pub fn Draft.back_up(edit self) {
  claim if old @run is some(was) and was.letters.size > 1 {
    @run is some(run)
      and run.start == was.start
      and run.letters == was.letters[..was.letters.size - 1]
  } else {
    @run is none
  }

  var run = @run else return @revise((edit it, _) => it.back_up())
  _ = run.letters.pop()
  @show(run)
}

// Pencils a letter in the cursor's space, as the rack does.
pub fn Draft.write(edit self, letter: Letter) {
  var fits = true
  @revise((edit it, cut) => fits = it.write(letter, cut))
  if not fits { @misfit = letter }
}

// Pencils in one more of the goal's letters.
pub fn Draft.hint(edit self, goal: Face) {
  claim @is_hinted == (@sketch != old @sketch or old @is_hinted)

  earlier = copy @sketch
  @revise((edit it, cut) => it.step_toward(goal, cut))
  if @sketch != earlier { @is_hinted = true }
}

// Any change to the pencil or the cursor ends the run, unless it's made by typing. `change` is
// given the sketch, and the face beneath it.
pub fn Draft.revise(edit self, change: fn(edit Sketch, Face)) {
  claim if @sketch == old @sketch { @run == old @run } else { @run is none }
  claim @is_hinted == (old @is_hinted and @sketch == old @sketch)

  var sketch = @sketch
  change(edit sketch, @tile.face())
  if sketch != @sketch {
    @run = none
    @is_hinted = false
  }

  @sketch = sketch
  @misfit = none
}

// Draws the pencil afresh from a run. A run with no letters is over.
fn Draft.show(edit self, take run: Run) {
  claim if run.letters.is_empty() { @run is none } else { @run == run }
  claim not @is_hinted

  (sketch, misfit) = run.written_from(run.place(@tile) else run.start, @tile.face())
  @sketch = sketch
  @misfit = misfit
  @run = if run.letters.is_empty() { none } else { run }
  @is_hinted = false
}

// These two are for the lemma below, since a claim can't call a method that edits.
fn Draft.after_hint(self, goal: Face) -> Draft {
  var draft = self
  draft.hint(goal)
  draft
}

fn Draft.after_typing(self, letters: [Letter]) -> Draft {
  proved require @is_hinted and @run is none and letters.size > 0
  claim identical(result.tile, @tile)
  claim result.run is some(run) and run.start == @sketch.cursor and run.letters == letters

  var draft = self
  for at, letter in letters {
    invariant if at == 0 {
      identical(draft, self)
    } else {
      draft.run is some(run) and run.start == @sketch.cursor and run.letters == letters[..at]
    }

    draft.type_letter(letter)
  }

  draft
}

// If a hint changes the sketch, a word that can follow and is typed next is the one to be cut.
pub proof fn a_word_typed_after_a_hint_is_cut(earlier: Draft, goal: Face, letters: List<Letter>) {
  spec hinted = earlier.after_hint(goal)
  spec run = Run { start: hinted.sketch.cursor, letters }

  require hinted.sketch != earlier.sketch and letters.size > 0

  claim if any first in 0..space_count { run.can_follow_at(first, earlier.tile) } {
    hinted.after_typing(letters).ready_word() is some(word)
      and any first in 0..space_count { run.spells(word, first) }
  }
}
