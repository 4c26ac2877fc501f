fn patterns_of(word: Str) -> List<Text> { placings(word).map(face => face.pattern()) }

expect patterns_of("FOX") == ["FOX..", ".FOX.", "..FOX"]
expect patterns_of("HEART") == ["HEART"]

test "every word fits a tile, is read back as itself, and is listed once" {
  words = familiar_words.words().list() + rare_words.words().list()
  for word in words { expect placings(word)[0].word() == word }

  faces = built_in().faces
  expect faces.size == words.sum(word => 6 - word.size)
  expect Set.of(faces).size == faces.size
}

test "the rare faces are those of the rare words, wherever they stand" {
  rare = built_in().rare
  expect rare.size == rare_words.words().list().sum(word => 6 - word.size)
  for word in rare_words.words() { expect placings(word).all(face => rare.has(face)) }
}
