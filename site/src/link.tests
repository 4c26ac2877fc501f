import ./helpers { faces_of, small_tile }
import ./lexicon

// Links that have been sent must go on opening, so this must never change.
expect code_of(faces_of(".CAT. .CATS")) == "2-2e4341542e2e43415453"

test "every start's longest chain survives a link, which has no two letters in a row" {
  set_time_limit(3m)
  words = Frozen.of(lexicon.built_in())
  for face in words.faces {
    puzzle = Puzzle.from_face(face, words) else continue
    code = code_of(puzzle.longest)
    expect tile_in(code, puzzle)?.history == puzzle.longest
    expect chain_in(code_of([face])) == [face] and tile_in(code_of([face]), puzzle) is none
    for i in 1..code.size { expect code[i - 1] <= '9' or code[i] <= '9' }
  }
}

test "a link that's been cut short, or added to, can't be read" {
  code = code_of(faces_of(".FOX. .POX. .BOX."))
  words = small_tile().lexicon
  expect puzzle_in(code, words).start == ".FOX."
  for size in 0..code.size {
    expect puzzle_in(code[..size], words) fails Refusal.unreadable
  }

  for ending in ["2e", "2e424f5859", "-", "é"] {
    expect puzzle_in(code + ending, words) fails Refusal.unreadable
  }
}

expect puzzle_in(
  each("0-", "1-ffffffffff", "1-2e463f582e", "nonsense"),
  small_tile().lexicon,
) fails Refusal.unreadable

expect puzzle_in(
  code_of(faces_of(each(".BOXY", ".ROX. .BOX."))),
  small_tile().lexicon,
) fails Refusal.bad_start

// The small tile's words and one that isn't listed, with those that can follow each, by hand.
table Word | pattern: Str | followers: Str {
  fox      | ".FOX."      | ".POX. .BOX. .FOXY .BOXY"
  pox      | ".POX."      | ".BOX. .BOXY"
  rox      | ".ROX."      | ""
  box      | ".BOX."      | ".BOXY"
  boxy     | ".BOXY"      | ""
}

test "a link is accepted just when its whole chain could be played" {
  sent: List<Word> = [each(Word.all), each(Word.all), each(Word.all)]
  chain = sent[..each(1, 2, 3)]
  var is_playable = chain[0].followers != ""
  for i in 1..chain.size {
    if not chain[i - 1].followers.contains(chain[i].pattern) { is_playable = false }
  }

  code = code_of(faces_of(chain.map(word => word.pattern).join(" ")))
  start = puzzle_in(code, small_tile().lexicon).start catch _ { "" }
  expect start == if is_playable { chain[0].pattern } else { "" }
}

test "a chain is only sent to its own start" {
  pox = Puzzle.from_pattern(".POX.", small_tile().lexicon) else panic("POX is a start")
  expect tile_in(code_of(faces_of(".FOX. .BOX.")), pox) is none
}
