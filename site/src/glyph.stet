// The strokes that one space of a tile can hold.

// A space has three columns and three rows of dots, and each stroke joins two of them. A dot is
// written as (column, row). The strokes are listed in the order that a hand would cut them.
pub table Stroke | from: (Int, Int) | to: (Int, Int) {
  upper_left     | (0, 0)           | (0, 1)
  lower_left     | (0, 1)           | (0, 2)
  top            | (0, 0)           | (2, 0)
  left_bar       | (0, 1)           | (1, 1)
  right_bar      | (1, 1)           | (2, 1)
  northwest      | (0, 0)           | (1, 1)
  northeast      | (2, 0)           | (1, 1)
  southwest      | (1, 1)           | (0, 2)
  southeast      | (1, 1)           | (2, 2)
  upper_middle   | (1, 0)           | (1, 1)
  lower_middle   | (1, 1)           | (1, 2)
  upper_right    | (2, 0)           | (2, 1)
  lower_right    | (2, 1)           | (2, 2)
  upper_bow      | (0, 0)           | (2, 1)
  lower_bow      | (2, 1)           | (0, 2)
  bottom         | (0, 2)           | (2, 2)
}

// A set of strokes, with a bit for each. It needn't be a letter.
pub data Glyph { bits: u16 = 0 }

// The claims say this where the code says `has`, so that a slip in one can't change both.
pub spec fn Glyph.bears(self, stroke: Stroke) -> Bool { (@bits >> Int(stroke)) % 2 == 1 }

// There's nothing to a glyph but its strokes.
pub proof fn strokes_make_the_glyph(a: Glyph, b: Glyph) {
  claim (a == b) == every stroke: Stroke { a.bears(stroke) == b.bears(stroke) }
}

fn Stroke.bit(self) -> u16 { u16(1) << Int(self) }

pub fn Glyph.of(strokes: [Stroke]) -> Glyph {
  claim every stroke: Stroke { result.bears(stroke) == strokes.has(stroke) }

  var bits: u16 = 0
  for stroke in strokes { bits |= stroke.bit() }
  Glyph { bits }
}

pub fn Glyph.is_empty(self) -> Bool {
  claim result == every stroke: Stroke { not @bears(stroke) }

  @bits == 0
}

pub fn Glyph.has(self, stroke: Stroke) -> Bool {
  claim result == @bears(stroke)

  (@bits & stroke.bit()) != 0
}

pub fn Glyph.strokes(self) -> List<Stroke> {
  claim every stroke: Stroke { result.has(stroke) == @bears(stroke) }
  claim every later in 0..result.size {
    every earlier in 0..later { Int(result[earlier]) < Int(result[later]) }
  }

  Stroke.all.filter(stroke => @has(stroke))
}

pub fn Glyph.contains(self, other: Glyph) -> Bool {
  claim result == every stroke: Stroke {
    if other.bears(stroke) { @bears(stroke) }
  }

  (@bits & other.bits) == other.bits
}

pub fn Glyph.plus(self, other: Glyph) -> Glyph {
  claim every stroke: Stroke {
    result.bears(stroke) == (@bears(stroke) or other.bears(stroke))
  }

  Glyph { bits: @bits | other.bits }
}

pub fn Glyph.minus(self, other: Glyph) -> Glyph {
  claim every stroke: Stroke {
    result.bears(stroke) == (@bears(stroke) and not other.bears(stroke))
  }

  Glyph { bits: @bits & ~other.bits }
}

test "glyphs behave as sets of strokes" (ours: List<Stroke>, theirs: List<Stroke>) {
  (a, b) = (Glyph.of(ours), Glyph.of(theirs))
  expect a.plus(b).strokes() == Stroke.all.filter(s => ours.has(s) or theirs.has(s))
  expect a.minus(b).strokes() == Stroke.all.filter(s => ours.has(s) and not theirs.has(s))
  expect a.is_empty() == ours.is_empty()
}
