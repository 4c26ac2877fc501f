import ./helpers { face_of, lexicon_of, small_tile }

fn sketch_of(start: Space, letters: [Letter]) -> Sketch {
  var sketch = Sketch { cursor: start }
  for letter in letters { expect sketch.write(letter, face_of(".FOX.")) }
  sketch
}

test "the verdict says why a sketch isn't a word that can follow" {
  tile = small_tile()
  expect sketch_of(1, [:f, :o]).verdict(tile) == :blank
  expect sketch_of(1, [:r]).verdict(tile) == :unlisted("ROX")
  expect sketch_of(1, [:b, :o, :x, :y]).verdict(tile) == :can_follow("BOXY")

  var sketch = sketch_of(1, [:p])
  sketch.draw(Scratch { space: 4, stroke: :top }, tile.face())
  expect sketch.verdict(tile) == :not_a_letter(4)
}

test "letters with a space between them aren't a word" {
  tile = Tile.start(face_of("..A.."), lexicon_of("..A..")) else panic("A is listed")
  expect Sketch { pencil: face_of("....T") }.verdict(tile) == :has_gap
}

test "a letter that doesn't fit changes nothing" {
  var sketch = Sketch.blank(face_of(".FOX."))
  expect not sketch.write(:l, face_of(".FOX."))
  expect sketch == Sketch { cursor: 1 }
}

test "a second letter in the last space replaces the first" {
  expect sketch_of(4, [:m, :y]).over(face_of(".FOX.")) == face_of(".FOXY")
}

test "backing up rubs out the letters in the reverse of their order" {
  var sketch = sketch_of(0, [:a, :p])
  sketch.back_up()
  expect sketch == Sketch { pencil: face_of("A...."), cursor: 1 }
  sketch.back_up()
  sketch.back_up()
  expect sketch == Sketch {}
}

test "a stroke that's toggled twice is gone, unless it was cut" (scratch: Scratch, cut: Face) {
  var sketch = Sketch {}
  sketch.toggle(scratch, cut)
  expect sketch.over(cut).has(scratch) and sketch.pencil.has(scratch) != cut.has(scratch)
  sketch.toggle(scratch, cut)
  expect sketch.over(cut) == cut
}

test "five hints spell the goal, whatever was pencilled before" (
  start: Sketch,
  cut: Face,
  more: Face,
) {
  goal = Sketch { pencil: more }.over(cut)
  var sketch = start
  for _ in 0..space_count { sketch.step_toward(goal, cut) }
  expect sketch.over(cut) == goal
}
