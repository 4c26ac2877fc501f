import ./helpers { lexicon_of }
import ./sketch { Sketch }

// These were worked out from the word files by a separate program, with another kind of search.
test "each tile's target is the length of its longest chain" {
  expect shelf().map(puzzle => puzzle.target())
    == [4, 5, 5, 5, 5, 6, 6, 6, 6, 6, 7, 7, 7, 8, 8, 9, 10, 11]
}

// So were these, which are how many starts have each target from 2 to 12.
test "the list allows 6,200 starts, with targets of up to 12" {
  set_time_limit(3m)
  words = Frozen.of(lexicon.built_in())
  targets = words.faces.filter_map(face => Puzzle.from_face(face, words)?.target())
  expect targets.size == 6200
  expect List.filled_by(11, i => targets.count(target => target == i + 2))
    == [2893, 1533, 847, 459, 251, 117, 57, 25, 10, 5, 3]
}

test "no tile's longest chain has a rare word" {
  rare = lexicon.built_in().rare
  for puzzle in shelf() {
    expect puzzle.longest.filter(face => rare.has(face)).map(face => face.word()) == []
  }
}

test "following the hints reaches every tile's target, by familiar words" {
  rare = lexicon.built_in().rare
  for puzzle in shelf() {
    var tile = copy puzzle.fresh
    while not tile.is_finished() {
      outlook = tile.outlook()
      expect outlook.reachable == puzzle.target()
      goal = outlook.hint else panic("an unfinished tile has a hint")
      expect not rare.has(goal)
      var sketch = Sketch {}
      for _ in 0..5 { sketch.step_toward(goal, tile.face()) }
      expect tile.cut(sketch.over(tile.face()))
    }

    expect tile.history.size == puzzle.target()
  }
}

// A tile is saved under its start, so two with the same start would share their scratches.
expect Set.of(shelf_starts).size == shelf_starts.size
expect Puzzle.from_pattern(each(".ROX.", "FOX", ".POX."), lexicon_of(".FOX. .POX.")) is none
expect Puzzle.from_pattern(".fox.", lexicon_of(".FOX. .POX."))?.start == ".FOX."

// The first shelf's tiles look as they always have.
expect shelf().map(puzzle => puzzle.seed()) == List.filled_by(18, i => i + 1)
