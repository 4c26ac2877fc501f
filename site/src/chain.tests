import ./glyph { Glyph }
import ./helpers { face_of, faces_of }

expect longest_chain([]).is_empty()

test "the longest chain passes up a smaller step that leads nowhere" {
  allowed = faces_of(".BAT. .EAT. .RAT. ..AT. .OAT. .PAT. .FAT.")
  expect longest_chain(allowed) == faces_of("..AT. .FAT. .PAT. .RAT. .BAT.")
}

test "a face that's allowed twice is only used once" {
  expect longest_chain(faces_of(".FOX. .FOX.")) == faces_of(".FOX.")
}

test "a chain from a given start leaves out the words that can't follow it" {
  listed = faces_of("..AT. .FAT. .PAT. .RAT. .BAT. .CAT. .EAT.")
  expect longest_from(face_of(".CAT."), listed) == faces_of(".CAT. .EAT. .BAT.")
}

// With only three strokes to choose from, generated faces often follow each other.
type FewBits = u16 where it < 8

// Tries every chain that starts with `face`.
fn longest_by_trying(face: Face, allowed: [Face]) -> Int {
  lengths = allowed.filter(it => it.follows(face)).map(it => longest_by_trying(it, allowed))
  1 + (lengths.max() else 0)
}

test "the search agrees with trying every chain" (pairs: List<(FewBits, FewBits)>) {
  var allowed = List<Face>()
  for (left, right) in pairs {
    var face = Face {}
    face.glyphs[0] = Glyph { bits: left }
    face.glyphs[4] = Glyph { bits: right }
    if not allowed.has(face) { allowed.push(face) }
  }

  longest = allowed.map(face => longest_by_trying(face, allowed)).max() else 0
  expect longest_chain(allowed).size == longest
}
