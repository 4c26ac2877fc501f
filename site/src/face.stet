// What the face of a tile shows, and the one rule about how that may change.
import ./alphabet { Letter, letter_of }
import ./glyph { Glyph, Stroke }

pub const space_count = 5

pub type Space = Int where 0 <= it < space_count

// One stroke in one place.
pub data Scratch { space: Space, stroke: Stroke }

pub data Face { glyphs: [Glyph; space_count] = [Glyph {}; space_count] }

// These three are the words of the claims. They're written apart from `has`, `contains` and
// `follows`, so that a slip in the code can't change what's claimed of it.
pub spec fn Face.bears(self, scratch: Scratch) -> Bool {
  @glyphs[scratch.space].bears(scratch.stroke)
}

pub spec fn Face.keeps(self, earlier: Face) -> Bool {
  every space in 0..space_count {
    every stroke: Stroke {
      if earlier.glyphs[space].bears(stroke) { @glyphs[space].bears(stroke) }
    }
  }
}

pub spec fn Face.builds_on(self, earlier: Face) -> Bool {
  @keeps(earlier) and any space in 0..space_count {
    any stroke: Stroke {
      @glyphs[space].bears(stroke) and not earlier.glyphs[space].bears(stroke)
    }
  }
}

// Reads a pattern that has a letter or a dot for each space, such as ".FOX.".
pub fn Face.parse(pattern: Str) -> Face? {
  if pattern.size != space_count { return none }
  var face = Face {}
  for space in 0..space_count { face.glyphs[space] = try glyph_for(pattern[space]) }
  face
}

fn glyph_for(byte: u8) -> Glyph? {
  if byte == '.' { Glyph {} } else { Letter.parse("{Char(byte)}")?.glyph() }
}

// The pattern that `parse` reads, with a question mark for strokes that aren't a letter.
pub fn Face.pattern(self) -> Text { @glyphs.map(symbol).join("") }

fn symbol(glyph: Glyph) -> Text {
  if glyph.is_empty() { "." } else { letter_of(glyph)?.capital() else "?" }
}

// Each space is empty, or has a letter.
pub spec fn Face.is_legible(self) -> Bool {
  every glyph in @glyphs {
    glyph == Glyph {} or any letter: Letter { letter.glyph() == glyph }
  }
}

// Words are saved as patterns, so a pattern mustn't lose a stroke.
pub proof fn pattern_reads_back(face: Face) {
  require face.is_legible()
  claim Face.parse(face.pattern()) == face

  prove every glyph in face.glyphs { reads_back(glyph) } by { symbol_reads_back(glyph) }
  prove face.pattern()
    == symbol(face.glyphs[0])
      + symbol(face.glyphs[1])
      + symbol(face.glyphs[2])
      + symbol(face.glyphs[3])
      + symbol(face.glyphs[4])
  prove face.pattern().size == space_count
  prove every space in 0..space_count { glyph_for(face.pattern()[space]) == face.glyphs[space] }
}

proof fn symbol_reads_back(glyph: Glyph) {
  require glyph == Glyph {} or any letter: Letter { letter.glyph() == glyph }
  claim reads_back(glyph)

  prove letters_read_back
}

// The build tries all 26.
const letters_read_back: Bool = Letter.all.all(letter => reads_back(letter.glyph()))

fn reads_back(glyph: Glyph) -> Bool {
  symbol(glyph).size == 1 and glyph_for(symbol(glyph)[0]) == glyph
}

// The pattern without the empty spaces at its ends, as in "FOX".
pub fn Face.word(self) -> Text { @pattern().replace(".", " ").trim() }

pub fn Face.has(self, scratch: Scratch) -> Bool {
  claim result == @bears(scratch)

  @glyphs[scratch.space].has(scratch.stroke)
}

pub fn Face.contains(self, other: Face) -> Bool {
  claim result == @keeps(other)

  for space in 0..space_count {
    if not @glyphs[space].contains(other.glyphs[space]) { return false }
  }

  true
}

// A face follows another if it has all of that one's strokes, in the same places, and more.
pub fn Face.follows(self, earlier: Face) -> Bool {
  claim result == @builds_on(earlier)

  @contains(earlier) and not earlier.contains(self)
}

// Every stroke adds to this, so a face weighs more than any that it follows.
pub fn Face.weight(self) -> Int { @glyphs.sum(glyph => Int(glyph.bits)) }

// The strokes of two spaces, as one number. It's far quicker to compare than a whole face.
pub fn Face.sample(self) -> u32 { (u32(@glyphs[1].bits) << 16) | @glyphs[3].bits }

pub proof fn followers_show_in_numbers(later: Face, earlier: Face) {
  require later.builds_on(earlier)
  claim earlier.weight() < later.weight()
  claim (earlier.sample() & ~later.sample()) == 0

  prove every space in 0..space_count { later.glyphs[space].contains(earlier.glyphs[space]) }
}

// A hand goes from left to right, and cuts each space's strokes in the order that they're listed.
pub spec fn is_in_cutting_order(scratches: [Scratch]) -> Bool {
  every later in 0..scratches.size {
    every earlier in 0..later {
      (a, b) = (scratches[earlier], scratches[later])
      a.space < b.space or (a.space == b.space and Int(a.stroke) < Int(b.stroke))
    }
  }
}

// The scratches that this face has and `earlier` hasn't, from left to right.
pub fn Face.scratches_since(self, earlier: Face) -> List<Scratch> {
  claim every scratch: Scratch {
    result.has(scratch) == (@bears(scratch) and not earlier.bears(scratch))
  }

  // So none is listed twice.
  claim is_in_cutting_order(result)

  var scratches = List<Scratch>()
  for space in 0..space_count {
    invariant every scratch: Scratch {
      if scratch.space < space and @bears(scratch) and not earlier.bears(scratch) {
        scratches.has(scratch)
      }
    }

    added = @glyphs[space].minus(earlier.glyphs[space])
    scratches.append(added.strokes().map(stroke => Scratch { space, stroke }))
  }

  scratches
}

pub fn Face.scratches(self) -> List<Scratch> {
  claim every scratch: Scratch { result.has(scratch) == @bears(scratch) }

  @scratches_since(Face {})
}
