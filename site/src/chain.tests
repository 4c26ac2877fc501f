import ./glyph { Glyph }
import ./helpers { face_of, faces_of }

expect longest_chains([], Set()) == [[]]

test "the longest chain passes up a smaller step that leads nowhere" {
  allowed = faces_of(".BAT. .EAT. .RAT. ..AT. .OAT. .PAT. .FAT.")
  expect longest_chains(allowed, Set()) == [faces_of("..AT. .FAT. .PAT. .RAT. .BAT.")]
}

test "a face that's allowed twice is only used once" {
  expect longest_chains(faces_of(".FOX. .FOX."), Set())[0] == faces_of(".FOX.")
}

test "a chain from a given start leaves out the words that can't follow it" {
  listed = faces_of("..AT. .FAT. .PAT. .RAT. .BAT. .CAT. .EAT.")
  expect longest_from(face_of(".CAT."), listed, Set()) == faces_of(".CAT. .EAT. .BAT.")
}

test "a rare word is passed over, even if the words after it have to change too" {
  listed = faces_of("..I.. ..F.. ..P.. ..L.. ..U..")
  start = face_of("..I..")
  expect longest_from(start, listed, Set.of(faces_of("..F.."))) == faces_of("..I.. ..L.. ..U..")
  expect longest_from(start, listed, Set.of(faces_of("..L.."))) == faces_of("..I.. ..F.. ..P..")
}

test "rare words are used if they make the chain longer" {
  listed = faces_of(".FOX. .POX. .BOX. .FOXY")
  expect longest_from(listed[0], listed, Set.of(faces_of(".POX. .BOX."))) == listed[..3]
}

// With only three strokes to choose from, generated faces often follow each other.
type FewBits = u16 where it < 8

// Every chain that starts with `face`, as its size and the number of rare faces in it.
fn try_every_chain(face: Face, allowed: [Face], rare: Set<Face>) -> List<(Int, Int)> {
  rests = allowed.filter(it => it.follows(face)).flat_map(it => try_every_chain(it, allowed, rare))
  ([(0, 0)] + rests).map(((size, rares)) => (size + 1, rares + Int(rare.has(face))))
}

test "the search agrees with trying every chain" (words: List<(FewBits, FewBits, Bool)>) {
  var allowed = List<Face>(), rare = Set<Face>()
  for (left, right, is_rare) in words {
    var face = Face {}
    face.glyphs[0] = Glyph { bits: left }
    face.glyphs[4] = Glyph { bits: right }
    if not allowed.has(face) { allowed.push(face) }
    if is_rare { rare.add(face) }
  }

  var longest = 0
  for start in allowed {
    found = longest_from(start, allowed, rare)
    best = try_every_chain(start, allowed, rare).min_by(((size, rares)) => (-size, rares))
    expect best == (found.size, found.count(face => rare.has(face)))
    longest = max(longest, found.size)
  }

  expect longest_chains(allowed, rare)[0].size == longest
}
