fn successors(letter: Letter) -> Text {
  letters_after(letter.glyph()).map(it => it.capital()).join("")
}

test "no two letters look alike, and none is blank" {
  for letter in Letter.all { expect letter_of(letter.glyph()) == letter }
  expect letter_of(Glyph {}) is none
}

test "an F can become an E, and a P can become an R, but neither can go back" {
  expect successors(:f) == "ABEPR"
  expect successors(:p) == "BR"
  expect successors(:e) == "B"
  expect successors(:r) == "B"
  expect successors(:b) == ""
}

expect successors(:i) == "ABCDEFGHKLMNOPQRUVW"
expect successors(:l) == "BCEGOQU"
expect Letter.parse("Q") == Letter.q and Letter.parse("q") == Letter.q
expect Letter.parse(each("", "é", "7", "Enter")) is none
