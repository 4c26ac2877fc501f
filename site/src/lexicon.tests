import codec
import sha256

fn patterns_of(word: Str) -> List<Text> { placings(word).map(face => face.pattern()) }

expect patterns_of("FOX") == ["FOX..", ".FOX.", "..FOX"]
expect patterns_of("HEART") == ["HEART"]

expect built_in().places_of("fOx") == placings("FOX")
expect built_in().places_of(each("", "QZX", ".FOX", "F X", "FOXIER", "FOXIEST", "FÖX")) == []

test "every word fits a tile, is read back as itself, and is listed once" {
  words = familiar_words.words().list() + rare_words.words().list()
  for word in words { expect placings(word)[0].word() == word }

  faces = built_in().faces
  expect faces.size == words.sum(word => 6 - word.size)
  expect Set.of(faces).size == faces.size
}

test "the rare faces are those of the rare words, wherever they stand" {
  rare = built_in().rare
  expect rare.size == rare_words.words().list().sum(word => 6 - word.size)
  for word in rare_words.words() { expect placings(word).all(face => rare.has(face)) }
}

// Each word that has been listed since the first edition. A new word goes here too, and stays.
const added_words = "ABS AJAR BIFF BUZZ CARET ID IDS LEGIT LEI LUBE OK POW YAY"

// A saved tile loses any word that isn't listed. So if this fails, put back the word that was
// dropped, or name the new one above. The first edition's count and digest must never change.
test "every word that has ever been listed still is" {
  listed = Set.of(built_in().faces.map(face => face.word()))
  added = added_words.words().list()
  expect added.filter(word => not listed.has(word)) == []

  var first_edition = List<Text>()
  for word in listed {
    if not added.has(word) { first_edition.push(word) }
  }

  expect first_edition.size == 7078
  expect codec.hex(sha256.sha256(first_edition.sorted().join(" ")))
    == "8e95a6ba3d96b0155eb4a1a700d118964761936a3ac8982eccbccef7ac99a278"
}
