// Where a run of typed letters stands on a tile, and what's wrong if it doesn't fit.
import ./alphabet { Letter }
import ./face { Face, Space, space_count }
import ./glyph { Glyph, Stroke }
import ./sketch { Sketch }
import ./tile { Tile }

// Letters that were typed one after another, beginning with no pencil or straight after a hint, and
// with the cursor at `start`. It has those that didn't fit too.
pub data Run { start: Space, letters: List<Letter> }

// The face has the run's letters, from the space `first` on, and nothing else.
pub spec fn Run.spells(self, face: Face, first: Int) -> Bool {
  first + @letters.size <= space_count and every space in 0..space_count {
    if first <= space < first + @letters.size {
      face.glyphs[space] == @letters[space - first].glyph()
    } else {
      face.glyphs[space] == Glyph {}
    }
  }
}

// The face has the run's letters, from the space `first` on, and may have others too.
pub spec fn Run.stands_in(self, face: Face, first: Int) -> Bool {
  first + @letters.size <= space_count
    and every i in 0..@letters.size { face.glyphs[first + i] == @letters[i].glyph() }
}

pub spec fn Run.can_follow_at(self, first: Int, tile: Tile) -> Bool {
  any word: Face { @spells(word, first) and tile.may_become(word) }
}

// A word starts where its run began if it can, and else as far left as it can.
pub spec fn Run.prefers(self, chosen: Int, other: Int) -> Bool {
  chosen == @start or (other != @start and chosen <= other)
}

fn Run.face_from(self, first: Space) -> Face? {
  claim every face: Face { (result == face) == @spells(face, first) }

  if first + @letters.size > space_count { return none }
  var face = Face {}
  for i, letter in @letters { face.glyphs[first + i] = letter.glyph() }
  face
}

// The space where the run starts, as a word that can follow. It's none if it isn't such a word.
pub fn Run.place(self, tile: Tile) -> Space? {
  claim if result is some(first) { @can_follow_at(first, tile) }
  claim every first in 0..space_count {
    if @can_follow_at(first, tile) { result is some(chosen) and @prefers(chosen, first) }
  }

  if @can_start_at(@start, tile) { return @start }
  for first in 0..space_count {
    if @can_start_at(first, tile) { return first }
  }

  none
}

fn Run.can_start_at(self, first: Space, tile: Tile) -> Bool {
  claim result == @can_follow_at(first, tile)

  @face_from(first) is some(word) and tile.allows(word)
}

// Why a run's letters can't just fill the spaces from where it began.
pub type Slip = first_misfit(Letter) | overrun

// Each letter has a space of its own, and has every stroke that's cut there.
pub spec fn Run.fits(self, cut: Face) -> Bool {
  @start + @letters.size <= space_count and every i in 0..@letters.size {
    every stroke: Stroke {
      if cut.glyphs[@start + i].bears(stroke) { @letters[i].glyph().bears(stroke) }
    }
  }
}

// The first thing that went wrong.
pub fn Run.slip(self, cut: Face) -> Slip? {
  claim (result is none) == @fits(cut)

  for i, letter in @letters {
    if @start + i >= space_count { return :overrun }
    if not letter.glyph().contains(cut.glyphs[@start + i]) { return :first_misfit(letter) }
  }

  none
}

// Fills spaces one at a time. The last letter comes back too, if it didn't fit.
pub fn Run.written_from(self, first: Space, cut: Face) -> (Sketch, Letter?) {
  claim if @face_from(first) is some(word) and word.keeps(cut) {
    result.0.over(cut) == word and result.1 is none
  }

  claim if first == @start and @fits(cut) { @stands_in(result.0.over(cut), first) }

  var sketch = Sketch { cursor: first }
  var refused: Letter? = none
  for at, letter in @letters {
    invariant if @face_from(first) is some(word) and word.keeps(cut) {
      refused is none
        and sketch.cursor == min(first + at, space_count - 1)
        and every space in 0..space_count {
          cut.glyphs[space].plus(sketch.pencil.glyphs[space])
            == if space < first + at { word.glyphs[space] } else { cut.glyphs[space] }
        }
    }

    invariant if first == @start and @fits(cut) {
      sketch.cursor == min(first + at, space_count - 1) and every i in 0..at {
        cut.glyphs[first + i].plus(sketch.pencil.glyphs[first + i]) == @letters[i].glyph()
      }
    }

    refused = if sketch.write(letter, cut) { none } else { letter }
  }

  (sketch, refused)
}
