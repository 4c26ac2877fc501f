// A proof about typing after a hint. The page runs none of this.
part of draft

// These two are for the lemma below, since a claim can't call a method that edits.
fn Draft.after_hint(self, goal: Face) -> Draft {
  var draft = self
  draft.hint(goal)
  draft
}

fn Draft.after_typing(self, letters: [Letter]) -> Draft {
  proved require @is_straight_after_hint() and @run is none and letters.size > 0
  claim identical(result.tile, @tile)
  claim result.run is some(run) and run.start == @sketch.cursor and run.letters == letters

  var draft = self
  for at, letter in letters {
    invariant if at == 0 {
      identical(draft, self)
    } else {
      draft.run is some(run) and run.start == @sketch.cursor and run.letters == letters[..at]
    }

    draft.type_letter(letter)
  }

  draft
}

// If a hint changes the sketch, a word that can follow and is typed next is the one to be cut.
pub proof fn a_word_typed_after_a_hint_is_cut(earlier: Draft, goal: Face, letters: List<Letter>) {
  spec hinted = earlier.after_hint(goal)
  spec run = Run { start: hinted.sketch.cursor, letters }

  require hinted.sketch != earlier.sketch and letters.size > 0

  claim if any first in 0..space_count { run.can_follow_at(first, earlier.tile) } {
    hinted.after_typing(letters).ready_word() is some(word)
      and any first in 0..space_count { run.spells(word, first) }
  }
}
