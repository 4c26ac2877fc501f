import ./helpers { faces_of, small_tile }

fn fox() -> Puzzle {
  Puzzle.of(1, ".FOX.", small_tile().lexicon) else panic("FOX is listed")
}

fn play_afresh(edit progress: Progress, patterns: Str) {
  progress.start_afresh(fox())
  for face in faces_of(patterns) { expect progress.cut(fox(), face) }
}

test "the best tile is the longest that was finished" {
  var progress = Progress {}
  play_afresh(edit progress, ".POX. .BOX.")
  expect progress.best_tile(fox()) is none
  play_afresh(edit progress, ".FOXY .BOXY")
  play_afresh(edit progress, ".BOXY")
  play_afresh(edit progress, ".POX. .BOX.")
  expect progress.best_tile(fox())?.history == faces_of(".FOX. .FOXY .BOXY")
  expect progress.tile(fox()).history == faces_of(".FOX. .POX. .BOX.")
}

test "saved words are kept only as far as the rules allow them" {
  var progress = Progress {}
  progress.working[".FOX."] = [".POX.", each(".FOXY", ".ROX.", "nonsense"), ".BOXY"]
  progress.best = progress.working
  expect progress.tile(fox()).history == faces_of(".FOX. .POX.")
  expect progress.best_tile(fox()) is none
}
