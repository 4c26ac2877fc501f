import ./face { Scratch }
import ./helpers { face_of, faces_of, lexicon_of }
import ./puzzles

fn type_all(edit draft: Draft, word: Str) {
  for capital in word.chars {
    draft.type_letter(Letter.parse("{capital}") else panic("that isn't a letter"))
  }
}

fn shown(draft: Draft) -> Text { draft.sketch.over(draft.tile.face()).pattern() }

fn fresh(start: Str) -> Draft {
  Draft(puzzles.shelf().first_where(it => it.start == start)?.fresh else panic("it isn't shelved"))
}

fn move(edit draft: Draft, step: Int) { draft.revise((edit it, _) => it.move_cursor(step)) }

test "a word moves to wherever it has to stand, as letters come and go" {
  var draft = fresh("..IF.")
  type_all(edit draft, "EAR")
  expect shown(draft) == "..EAR"
  type_all(edit draft, "S")
  expect shown(draft) == ".EARS"
  draft.back_up()
  expect shown(draft) == "..EAR"
}

test "a word starts where its run began if it can, and else as far left as it can" {
  (step, pattern) = each((-2, ".EAR."), (-1, ".EAR."), (0, "..EAR"), (1, ".EAR."), (2, ".EAR."))
  var draft = fresh("..IF.")
  move(edit draft, step)
  type_all(edit draft, "EAR")
  expect shown(draft) == pattern
}

test "a word that can follow isn't said to have a letter that won't fit" {
  var draft = fresh("...OW")
  type_all(edit draft, "L")
  expect draft.just_refused == Letter.l
  type_all(edit draft, "OW")
  expect shown(draft) == "..LOW" and draft.just_refused is none
}

test "the status names a letter that was just refused, and otherwise the run's first slip" {
  var draft = fresh(".FOX.")
  type_all(edit draft, "KZ")
  expect draft.status() == :refused(:z) and draft.slip() == :first_misfit(:k)
  type_all(edit draft, "P")
  expect draft.status() == :slipped(:first_misfit(:k))
  expect draft.sketch.verdict(draft.tile) == :can_follow("POX") and draft.ready_word() is none
}

test "every word that can follow a starting word can be typed on it, after any number of hints" {
  hint_count = each(0..=3)
  for puzzle in puzzles.shelf() {
    tile = puzzle.fresh
    for face in tile.lexicon.faces.filter(it => it.follows(tile.face())) {
      var draft = Draft(tile)
      for _ in 0..hint_count { draft.hint(puzzle.longest[1]) }
      type_all(edit draft, face.word())
      expect draft.sketch.verdict(tile) == :can_follow(face.word())
      expect draft.ready_word()?.word() == face.word()
    }
  }
}

type Key = e | a | r | s
type Step = type_key(Key) | type_ear | pick(Key) | backspace | left | right | toggle_foot | hint

// These can follow IF, from left to right.
const followers = ".EAR. ..EAR .EARS REAR. .REAR .ERA. ..ERA SEAR."

// The rules for typing, in plain terms. `filled` is the sketch that the letters would make if they
// only filled spaces one at a time, and `earlier` has what it was before each letter of the run.
data Model {
  filled: Sketch,
  typed: Text = "",
  earlier: List<Sketch> = [],
  last_change: Step? = none,
}

fn Model.sketch(self) -> Sketch {
  places = faces_of(followers).filter(face => face.word() == @typed)
  word = places.first_where(face => Sketch.blank(face).cursor == @earlier[0].cursor)
    else (places.first() else return @filled)
  var sketch = Sketch { cursor: min(Sketch.blank(word).cursor + @typed.size, 4) }
  for space, glyph in face_of("..IF.").glyphs {
    sketch.pencil.glyphs[space] = word.glyphs[space].minus(glyph)
  }

  sketch
}

// Nothing can be cut if a letter of the run was turned away, or came after the last space was
// filled.
fn Model.ready_word(self) -> Face? {
  cut = face_of("..IF.")
  words = faces_of(followers)
  if not words.any(face => face.word() == @typed) {
    for i, earlier in @earlier {
      var sketch = copy earlier
      letter = Letter.parse(@typed[i..i + 1]) else panic("only letters are typed")
      if not sketch.write(letter, cut) or @earlier[0].cursor + i > 4 { return none }
    }
  }

  words.first_where(face => face == @sketch().over(cut))
}

fn Model.type_letter(edit self, letter: Letter) {
  if @last_change.take() == :hint { @filled.pencil = Face {} }
  if @typed != "" or @filled.pencil == Face {} {
    @typed += letter.capital()
    @earlier.push(@filled)
  }

  _ = @filled.write(letter, face_of("..IF."))
}

fn letter_for(key: Key) -> Letter { Letter.parse(key.name) else panic("a key is a letter") }

test "a draft agrees with the rules for typing, whatever comes between the letters" (
  steps: List<Step>,
) {
  cut = face_of("..IF.")
  foot = Scratch { space: 3, stroke: :bottom }
  var draft = Draft(Tile.start(cut, lexicon_of("..IF. {followers}")) else panic("IF is listed"))
  var model = Model { filled: Sketch { cursor: 2 } }
  for step in steps {
    var by_hand = model.sketch()
    match step {
      :type_key(_) | :type_ear => {
        keys: List<Key> = if step is :type_key(key) { [key] } else { [:e, :a, :r] }
        for key in keys {
          draft.type_letter(letter_for(key))
          model.type_letter(letter_for(key))
        }

        by_hand = model.sketch()
      }
      :backspace => {
        draft.back_up()
        if model.earlier.pop() is some(sketch) {
          model.filled = sketch
          model.typed.truncate(model.earlier.size)
          by_hand = model.sketch()
        } else {
          by_hand.back_up()
        }
      }
      :pick(key) => {
        draft.write(letter_for(key))
        _ = by_hand.write(letter_for(key), cut)
      }
      :left | :right => {
        move(edit draft, if step == :left { -1 } else { 1 })
        by_hand.move_cursor(if step == :left { -1 } else { 1 })
      }
      :toggle_foot => {
        draft.revise((edit it, _) => it.toggle(foot, cut))
        by_hand.toggle(foot, cut)
      }
      :hint => {
        draft.hint(face_of(".EARS"))
        by_hand.step_toward(face_of(".EARS"), cut)
      }
    }

    if by_hand != model.sketch() { model = Model { filled: by_hand, last_change: step } }
    expect draft.sketch == model.sketch()
    expect draft.typed() == model.typed and draft.ready_word() == model.ready_word()
  }
}
