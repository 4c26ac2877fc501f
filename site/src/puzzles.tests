// These were worked out from the word files by a separate program, with another kind of search.
test "each tile's target is the length of its longest chain" {
  expect all().map(puzzle => puzzle.target())
    == [4, 5, 5, 5, 5, 6, 6, 6, 6, 6, 7, 7, 7, 8, 8, 9, 10, 11]
}
