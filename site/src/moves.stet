// The three moves that change a saved tile: cutting, starting afresh and trying again from a word.
import widgets/dialog
import ./bench
import ./face { Face }
import ./playback
import ./saves
import ./studio
import ./tile { Tile }
import ./viewing

// While the page is opening, a cut has to wait. It's dropped if its word is then no longer ready.
pub action cut() {
  skip if running

  word = copy bench.ready_word else return
  await saves.until_restored()
  if viewing.exhibit is not none or bench.ready_word != word { return }
  if saves.cut(studio.puzzle, word) { playback.show_cut() }
}

pub action start_afresh() {
  skip if running

  await begin_again(:afresh)
}

// The tile that trying again from the held word would give. A sent tile isn't the player's to use.
pub live rewound_tile = if playback.is_held and viewing.exhibit != :sent {
  viewing.tile_on_bench.rewound_to(playback.frame.word_count)
} else {
  none
}

pub action try_again_from(rewound: Tile) {
  skip if running

  await begin_again(:from_word(rewound))
}

// The two ways to replace the tile in play. They differ only in the two matches below.
type Restart = afresh | from_word(rewound: Tile)

fn begin_again(restart: Restart) {
  // Another tab may change either of these while the question is open.
  puzzle = copy studio.puzzle
  seen = copy studio.tile_in_play
  if not await may_scrap(seen, restart) { return }
  await saves.until_restored()
  match restart {
    // This isn't offered during a viewing, so it's dropped if one has begun since.
    :afresh => {
      if viewing.exhibit is not none { return }
      saves.start_afresh(puzzle, seen)
    }
    // This is offered on a best tile too, and its button may be far down the list of words.
    :from_word(rewound) => {
      viewing.stop()
      saves.try_again_from(puzzle, seen, rewound)
      Window.scroll_to("top")
    }
  }

  Window.focus("tile")
}

// It asks only if an unfinished tile would lose a word.
fn may_scrap(seen: Tile, restart: Restart) -> Bool {
  if seen.is_finished() { return true }
  match restart {
    :afresh => await ask("Scrap this tile?", begins_again_from(seen.history[0]))
    // The best tile is on the bench, so the question describes the one in play, which is hidden.
    :from_word(rewound) => {
      if rewound.history.starts_with(seen.history) { return true }
      detail = "It reads {seen.face().word()}, and isn't finished. "
        + "{begins_again_from(rewound.face())} Your best tile is kept."

      await ask("Scrap the tile in play?", detail)
    }
  }
}

fn begins_again_from(face: Face) -> Text { "You'll begin again from {face.word()}, on new clay." }

fn ask(question: Str, detail: Str) -> Bool {
  await dialog.confirm(question, detail: detail, accept: "Scrap it", decline: "Keep it")
}
