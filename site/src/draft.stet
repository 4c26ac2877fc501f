// A sketch on a tile, and the letters that were typed to make it.
import ./alphabet { Letter }
import ./face { Face, space_count }
import ./run { Run, Slip }
import ./sketch { Sketch, Verdict }
import ./tile { Tile }

part draft_lemma

// The pencil that the last press of Hint left, and whether a hint was the last thing to change the
// pencil or the cursor. After an arrow key, the hint still shows, but isn't the last change.
data Hint { pencil: Face, is_last_change: Bool }

pub type Draft {
  pub readonly tile: Tile,
  pub readonly sketch: Sketch,
  // The letter that was just tried in the cursor's space, if it didn't fit. A run's slip names its
  // first letter that didn't, which may be an earlier one.
  pub readonly just_refused: Letter? = none,
  run: Run? = none,
  last_hint: Hint? = none,
}
  // If the run spells a word that can follow, then that word is what a cut would make.
  claim if @run is some(run) and any first in 0..space_count { run.can_follow_at(first, @tile) } {
    shown = @sketch.over(@tile.latest())
    @tile.may_become(shown) and any first in 0..space_count { run.spells(shown, first) }
  }
  // Of the places where that word can stand, it's in the one that the run prefers.
  claim every other in 0..space_count {
    if @run is some(run) and run.can_follow_at(other, @tile) {
      any first in 0..space_count {
        run.spells(@sketch.over(@tile.latest()), first) and run.prefers(first, other)
      }
    }
  }
  // Otherwise, if its letters all fit, they stand where it began.
  claim if @run is some(run)
      and run.fits(@tile.latest())
      and every first in 0..space_count { not run.can_follow_at(first, @tile) } {
        run.stands_in(@sketch.over(@tile.latest()), run.start)
      }

pub fn Draft.new(take tile: Tile) -> Draft {
  claim result.run is none and result.last_hint is none and result.sketch.pencil == Face {}

  Draft { sketch: Sketch.blank(tile.face()), tile }
}

// This decides what the page says. It holds again if later pencil is rubbed out.
fn Draft.is_showing_hint(self) -> Bool { @last_hint?.pencil == @sketch.pencil }

// This decides whether a typed letter begins a run.
fn Draft.is_straight_after_hint(self) -> Bool { @last_hint is some(hint) and hint.is_last_change }

// The run's letters, in capitals. It's empty if there's no run.
pub fn Draft.typed(self) -> Text {
  (@run?.letters else []).map(letter => letter.capital()).join("")
}

// What's wrong with the run, unless it spells a word that can follow.
pub fn Draft.slip(self) -> Slip? {
  claim (result is not none) == @has_slipped()

  run = try @run
  if run.place(@tile) is none { run.slip(@tile.face()) } else { none }
}

spec fn Draft.has_slipped(self) -> Bool {
  @run is some(run)
    and not run.fits(@tile.latest())
    and every first in 0..space_count { not run.can_follow_at(first, @tile) }
}

// The word that a cut would make. It's none if nothing can be cut.
pub fn Draft.ready_word(self) -> Face? {
  spec shown = @sketch.over(@tile.latest())
  claim if @tile.may_become(shown) and not @has_slipped() {
    result == shown
  } else {
    result is none
  }

  // No letter of a run is ever dropped from the word that's cut, or written over.
  claim if result is some(word) and @run is some(run) {
    any first in 0..space_count { run.stands_in(word, first) }
  }

  word = @sketch.over(@tile.face())
  if @slip() is none and @tile.allows(word) { word } else { none }
}

// What matters most about a draft. Several of these may be true at once, and the first is given.
// It's `part_of_hint` when the pencil is just as a hint left it, and isn't a whole word yet.
pub type Status = refused(Letter) | slipped(Slip) | part_of_hint | sketched(Verdict)

pub fn Draft.status(self) -> Status {
  claim (result is :refused(_)) == (@just_refused is not none)
  claim (result is :slipped(_)) == (@just_refused is none and @has_slipped())

  // The player is only told that the sketch is a word if it's ready to cut.
  claim (result is :sketched(:can_follow(_)))
    == (@just_refused is none and @ready_word() is not none)

  if @just_refused is some(letter) { return :refused(letter) }
  if @slip() is some(slip) { return :slipped(slip) }
  match @sketch.verdict(@tile) {
    :unlisted(_) | :has_gap if @is_showing_hint() => :part_of_hint
    verdict => :sketched(verdict)
  }
}

pub fn Draft.type_letter(edit self, letter: Letter) {
  // The run has each letter that's typed, whether or not it fits.
  claim if old @run is some(was) {
    @run is some(run) and run.start == was.start and run.letters == was.letters + [letter]
  } else if (old @sketch).pencil == Face {} or (old self).is_straight_after_hint() {
    @run is some(run) and run.start == (old @sketch).cursor and run.letters == [letter]
  } else {
    @run is none
  }

  if @run is some(run) {
    @show(Run { ..run, letters: run.letters + [letter] })
  } else if @sketch.pencil == Face {} or @is_straight_after_hint() {
    @show(Run { start: @sketch.cursor, letters: [letter] })
  } else {
    @write(letter)
  }
}

// Takes back the run's last letter, or rubs out a space if there's no run.
pub fn Draft.back_up(edit self) {
  claim if old @run is some(was) and was.letters.size > 1 {
    @run is some(run)
      and run.start == was.start
      and run.letters == was.letters[..was.letters.size - 1]
  } else {
    @run is none
  }

  var run = @run else return @revise((edit it, _) => it.back_up())
  _ = run.letters.pop()
  @show(run)
}

// Pencils a letter in the cursor's space, as the rack does.
pub fn Draft.write(edit self, letter: Letter) {
  var fits = true
  @revise((edit it, cut) => fits = it.write(letter, cut))
  if not fits { @just_refused = letter }
}

// Pencils in one more of the goal's letters.
pub fn Draft.hint(edit self, goal: Face) {
  claim @is_straight_after_hint() == (@sketch != old @sketch or (old self).is_straight_after_hint())
  claim @is_showing_hint()

  earlier = copy @sketch
  @revise((edit it, cut) => it.step_toward(goal, cut))
  is_last_change = @sketch != earlier or @is_straight_after_hint()
  @last_hint = Hint { pencil: @sketch.pencil, is_last_change }
}

// Any change to the pencil or the cursor ends the run, unless it's made by typing. `change` is
// given the sketch, and the face beneath it.
pub fn Draft.revise(edit self, change: fn(edit Sketch, Face)) {
  claim if @sketch == old @sketch { @run == old @run } else { @run is none }
  claim @is_straight_after_hint()
    == ((old self).is_straight_after_hint() and @sketch == old @sketch)

  var sketch = @sketch
  change(edit sketch, @tile.face())
  if sketch != @sketch {
    @run = none
    if edit @last_hint is some(hint) { hint.is_last_change = false }
  }

  @sketch = sketch
  @just_refused = none
}

// Draws the pencil afresh from a run. A run with no letters is over.
fn Draft.show(edit self, take run: Run) {
  claim if run.letters.is_empty() { @run is none } else { @run == run }
  claim not @is_straight_after_hint()

  (sketch, refused) = run.written_from(run.place(@tile) else run.start, @tile.face())
  @sketch = sketch
  @just_refused = refused
  @run = if run.letters.is_empty() { none } else { run }
  if edit @last_hint is some(hint) { hint.is_last_change = false }
}
