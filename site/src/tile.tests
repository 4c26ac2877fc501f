import ./helpers { face_of, faces_of, lexicon_of, small_tile }

test "a tile takes a listed word that keeps its strokes, and nothing else" {
  var tile = small_tile()
  expect tile.cut(face_of(".POX."))
  for refused in faces_of(".POX. .FOX. .ROX. ..BOX") { expect not tile.cut(refused) }
  expect tile.history == faces_of(".FOX. .POX.")
}

test "a tile is finished at a dead end, even one that's short of the target" {
  var tile = small_tile()
  expect not tile.is_finished()
  expect tile.cut(face_of(".BOXY"))
  expect tile.is_finished()
  expect tile.best_history() == faces_of(".FOX. .POX. .BOX. .BOXY")
}

test "the best ending starts from the word that's showing" {
  var tile = small_tile()
  expect tile.cut(face_of(".FOXY"))
  expect tile.best_ending() == faces_of(".FOXY .BOXY")
}

test "the outlook counts the words that were cut, and those that still can be" {
  var tile = small_tile()
  expect tile.outlook() == Outlook { reachable: 4, hint: face_of(".POX.") }
  expect tile.cut(face_of(".FOXY"))
  expect tile.outlook() == Outlook { reachable: 3, hint: face_of(".BOXY") }
  expect tile.cut(face_of(".BOXY"))
  expect tile.outlook() == Outlook { reachable: 3, hint: none }
}

test "a rewound tile has the words up to any one but the first or the last" {
  var tile = small_tile()
  for face in faces_of(".POX. .BOX. .BOXY") { expect tile.cut(face) }
  expect tile.rewound_to(2)?.history == faces_of(".FOX. .POX.")
  expect tile.rewound_to(3)?.history == faces_of(".FOX. .POX. .BOX.")
  for word_count in [-1, 0, 1, 4, 5] { expect tile.rewound_to(word_count) is none }
}

expect Tile.start(face_of(".ROX."), lexicon_of(".FOX.")) is none
