// The sentence under the tile, which says where things stand and what to do next.
import ./bench
import ./studio

pub live sentence = if bench.is_finished { closing() } else { guidance() }

fn guidance() -> Text {
  if bench.misfit is some(letter) {
    return "{letter.capital()} won't fit in space {bench.sketch.cursor + 1}, since it would lose a scratch."
  }

  match bench.verdict {
    :blank => prompt()
    :not_a_letter(space) => "The marks in space {space + 1} aren't a letter yet."
    :has_gap => "A word can't have an empty space in it."
    :unlisted(word) => "{word} isn't in the word list."
    :ready(word) => "{word} is a word. Once it's cut, there's no going back."
  }
}

fn prompt() -> Text {
  "Pencil in a word that keeps every stroke of {bench.face.word()}."
}

fn closing() -> Text { "No word can follow {studio.tile.face().word()}." }
