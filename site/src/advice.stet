// The sentence under the tile, which says where things stand and what to do next.
import ./bench
import ./studio
import ./viewing

pub live sentence = if viewing.exhibit == :best {
  "This is your best tile from {viewing.tile_on_bench.history[0].word()}. It can't be changed."
} else if viewing.exhibit == :sent {
  "This tile was sent to you. It isn't one of yours, and can't be changed."
} else if bench.is_workable {
  guidance()
} else {
  closing()
}

fn guidance() -> Text {
  match bench.status {
    :refused(letter) => "{letter.capital()} won't fit in space {bench.sketch.cursor + 1}, since it would lose a scratch."
    :slipped(:first_misfit(letter)) => cannot_cut("The {letter.capital()} didn't fit")
    :slipped(:overrun) => cannot_cut("Your letters ran past the last space")
    :part_of_hint => "That's part of a good next word. Can you finish it?"
    :sketched(:blank) => prompt()
    :sketched(:not_a_letter(space)) => "The marks in space {space + 1} aren't a letter yet."
    :sketched(:has_gap) => "A word can't have an empty space in it."
    :sketched(:unlisted(word)) => "{word} isn't in the word list."
    :sketched(:can_follow(word)) => "{word} is a word. Once it's cut, there's no going back."
  }
}

fn cannot_cut(reason: Str) -> Text {
  "{reason}, so nothing can be cut. Backspace or Escape takes letters back."
}

fn prompt() -> Text {
  if studio.outlook.reachable < studio.puzzle.target() {
    "There was a longer way, but this tile can still reach {studio.outlook.reachable} words."
  } else if studio.puzzle.shelf_position() == 0 and studio.tile_in_play.history.size == 1 {
    "One stroke turns this F into a P. Draw it on the tile, or pick P below."
  } else if bench.face.glyphs.any(glyph => glyph.is_empty()) {
    "Add strokes to {bench.face.word()}, or choose an empty space and add a letter."
  } else {
    "Every space is used, but {bench.face.word()} can still become another word."
  }
}

fn closing() -> Text {
  (made, target) = (studio.tile_in_play.history.size, studio.puzzle.target())
  outcome = if made == target {
    "You found a longest chain!"
  } else if made >= 3 {
    "You made {made} of {target}. You can pick a word to try again from."
  } else {
    "You made {made} of {target}."
  }

  "No word can follow {bench.face.word()}. {outcome}"
}
