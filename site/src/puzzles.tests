import ./helpers { lexicon_of }
import ./sketch { Sketch }

// These were worked out from the word files by a separate program, with another kind of search.
test "each tile's target is the length of its longest chain" {
  expect all().map(puzzle => puzzle.target())
    == [4, 5, 5, 5, 5, 6, 6, 6, 6, 6, 7, 7, 7, 8, 8, 9, 10, 11]
}

test "no tile's longest chain has a rare word" {
  rare = lexicon.built_in().rare
  for puzzle in all() {
    expect puzzle.longest.filter(face => rare.has(face)).map(face => face.word()) == []
  }
}

test "following the hints reaches every tile's target, by familiar words" {
  rare = lexicon.built_in().rare
  for puzzle in all() {
    var tile = copy puzzle.fresh
    while not tile.is_finished() {
      outlook = tile.outlook()
      expect outlook.reachable == puzzle.target()
      goal = outlook.hint else panic("an unfinished tile has a hint")
      expect not rare.has(goal)
      var sketch = Sketch {}
      for _ in 0..5 { sketch.step_toward(goal, tile.face()) }
      expect tile.cut(sketch.over(tile.face()))
    }

    expect tile.history.size == puzzle.target()
  }
}

// A tile is saved under its start, so two with the same start would share their scratches.
expect Set.of(starts).size == starts.size
expect Puzzle.of(each(".ROX.", "FOX", ".POX."), lexicon_of(".FOX. .POX.")) is none
expect Puzzle.of(".fox.", lexicon_of(".FOX. .POX."))?.start == ".FOX."

// The first shelf's tiles look as they always have.
expect all().map(puzzle => puzzle.seed()) == List.filled_by(18, i => i + 1)
