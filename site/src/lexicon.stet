// The built-in words, and every place that each can stand on a tile.
import ./alphabet { Letter }
import ./face { Face, space_count }

const familiar_words: Str = embed "words.txt"
const rare_words: Str = embed "rare_words.txt"

// `faces` has every face that reads as a listed word, and `rare` has the less familiar of them.
pub type Lexicon { pub readonly faces: List<Face>, pub readonly rare: Set<Face> }
  claim every face in @faces { face.is_legible() }

pub fn Lexicon.new(familiar: [Face], rare: [Face]) -> Lexicon {
  proved require every face in familiar + rare { face.is_legible() }
  claim result.faces == familiar + rare

  Lexicon { faces: familiar + rare, rare: Set.of(rare) }
}

pub fn built_in() -> Lexicon {
  Lexicon(all_placings(familiar_words), all_placings(rare_words))
}

fn all_placings(words: Str) -> List<Face> {
  claim every face in result { face.is_legible() }

  var faces = List<Face>()
  for word in words.words() { faces.append(placings(word)) }
  faces
}

// Every place where a word can stand, from left to right. It may be in either case, and there are
// none unless it's listed.
pub fn Lexicon.places_of(self, word: Str) -> List<Face> {
  capitals = word.upper_ascii()
  if capitals.size > space_count or not capitals.bytes.all(it => it is 'A'..='Z') { return [] }
  placings(capitals).filter(face => @faces.has(face))
}

// A word may start in any space that leaves it room, and has no gaps.
fn placings(word: Str) -> List<Face> {
  claim every face in result { face.is_legible() }

  List.filled_by(space_count - word.size + 1, start => {
    var face = Face {}
    for i, capital in word.bytes { face.glyphs[start + i] = Letter.all[capital - 'A'].glyph() }
    face
  })
}
