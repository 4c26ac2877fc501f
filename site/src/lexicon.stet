// The built-in words, and every place that each can stand on a tile.
import ./alphabet { Letter }
import ./face { Face, space_count }

const familiar_words: Str = embed "words.txt"
const rare_words: Str = embed "rare_words.txt"

// Every face that reads as a listed word. The rare words come last, so that a search that has a
// choice settles on a familiar one.
pub fn listed_faces() -> List<Face> {
  var faces = List<Face>()
  for word in familiar_words.words() { faces.append(placings(word)) }
  for word in rare_words.words() { faces.append(placings(word)) }
  faces
}

// A word may start in any space that leaves it room, and has no gaps.
fn placings(word: Str) -> List<Face> {
  List.filled_by(space_count - word.size + 1, start => {
    var face = Face {}
    for i, capital in word.bytes { face.glyphs[start + i] = Letter.all[capital - 'A'].glyph() }
    face
  })
}
