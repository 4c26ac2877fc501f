import ./helpers { face_of }

test "a word follows another by more strokes, by more letters, or by both" {
  expect face_of(".POX.").follows(face_of(".FOX."))
  expect face_of(".FOXY").follows(face_of(".FOX."))
  expect face_of("HEART").follows(face_of("..AFT"))
}

test "a word can't follow itself, drop a stroke or move along" {
  expect not face_of(".FOX.").follows(face_of(".FOX."))
  expect not face_of(".FOX.").follows(face_of(".POX."))
  expect not face_of("FOXES").follows(face_of(".FOX."))
}

test "the new scratches are listed from left to right" {
  expect face_of("IRE..").scratches_since(face_of(".PE..")) == [
    Scratch { space: 0, stroke: :upper_left },
    Scratch { space: 0, stroke: :lower_left },
    Scratch { space: 1, stroke: :southeast },
  ]
}

test "a face is read back as it was written" (letters: [Letter?; space_count]) {
  pattern = letters.map(letter => letter?.capital() else ".").join("")
  expect face_of(pattern).pattern() == pattern
}

test "strokes that make no letter are read as a question mark" {
  var face = face_of(".FOX.")
  face.glyphs[1] = Glyph.of([:top])
  expect face.word() == "?OX"
}

expect face_of("A.OX.").word() == "A OX"
expect Face.parse(each("", "FOX", ".FOX..", ".F0X.", ".FÖ.")) is none
