import ./helpers { face_of, faces_of, lexicon_of, small_tile }

fn small_puzzle(start: Str) -> Puzzle {
  Puzzle.from_pattern(start, small_tile().lexicon) else panic("that isn't a start")
}

fn fox() -> Puzzle { small_puzzle(".FOX.") }

fn play_afresh(edit progress: Progress, patterns: Str) {
  progress.start_afresh(fox(), progress.tile(fox()))
  for face in faces_of(patterns) { expect progress.cut(fox(), face) }
}

test "the best tile is the longest that was finished" {
  var progress = Progress {}
  play_afresh(edit progress, ".POX. .BOX.")
  expect progress.best_tile(fox()) is none
  play_afresh(edit progress, ".FOXY .BOXY")
  play_afresh(edit progress, ".BOXY")
  play_afresh(edit progress, ".POX. .BOX.")
  expect progress.best_tile(fox())?.history == faces_of(".FOX. .FOXY .BOXY")
  expect progress.tile(fox()).history == faces_of(".FOX. .POX. .BOX.")
}

test "a saved word that the rules don't allow is left out" {
  var progress = Progress {}
  progress.working[".FOX."] = [".POX.", each(".FOXY", ".ROX.", "nonsense"), ".BOXY"]
  progress.best = progress.working
  expect progress.tile(fox()).history == faces_of(".FOX. .POX. .BOXY")
  expect progress.best_tile(fox())?.history == faces_of(".FOX. .POX. .BOXY")
}

// FOX, in a later version of the game that has these words.
fn fox_among(patterns: Str) -> Puzzle {
  Puzzle.from_pattern(".FOX.", lexicon_of(patterns)) else panic("FOX is listed")
}

test "a best tile isn't lost to a shorter one when a new word can follow it" {
  var progress = Progress {}
  earlier = fox_among(".FOX. .POX. .BOX. EPOXY")
  for face in faces_of(".POX. .BOX.") { expect progress.cut(earlier, face) }

  later = fox_among(".FOX. .POX. .BOX. EPOXY .BOXY")
  progress.start_afresh(later, progress.tile(later))
  expect progress.cut(later, face_of("EPOXY"))
  expect progress.best_tile(later)?.history == faces_of(".FOX. .POX. .BOX.")
}

test "dropping a word from the list doesn't take back the words that were cut after it" {
  var progress = Progress {}
  play_afresh(edit progress, ".POX. .BOX. .BOXY")
  later = fox_among(".FOX. .BOX. .BOXY")
  expect progress.tile(later).history == faces_of(".FOX. .BOX. .BOXY")
  expect progress.best_tile(later)?.history == faces_of(".FOX. .BOX. .BOXY")
}

// The small tile's words, and those that can follow each, as worked out by hand.
table Word | pattern: Str | followers: Str {
  fox      | ".FOX."      | ".POX. .BOX. .FOXY .BOXY"
  pox      | ".POX."      | ".BOX. .BOXY"
  box      | ".BOX."      | ".BOXY"
  foxy     | ".FOXY"      | ".BOXY"
  boxy     | ".BOXY"      | ""
}

type WordCount = Int where 1 <= it <= 4
type Move = cut(Word) | start_afresh | try_again(WordCount) | try_again_from_best(WordCount)
type Place = Int where 0 <= it < 2

fn faces_for(words: [Word]) -> List<Face> { words.map(word => face_of(word.pattern)) }

test "two tiles agree with plain lists of words, through saving and loading" (
  moves: List<(Place, Move)>,
) {
  shelf = [fox(), Puzzle.from_pattern(".POX.", small_tile().lexicon) else panic("POX is listed")]
  var progress = Progress {}
  var working: List<List<Word>> = [[:fox], [:pox]]
  var best: List<List<Word>> = [[], []]
  for (place, move) in moves {
    edit words = working[place]
    match move {
      :cut(word) => {
        fits = words[words.size - 1].followers.contains(word.pattern)
        expect progress.cut(shelf[place], face_of(word.pattern)) == fits
        if fits { words.push(word) }
        if fits and word == :boxy and words.size >= best[place].size { best[place] = words }
      }
      :start_afresh => {
        progress.start_afresh(shelf[place], progress.tile(shelf[place]))
        words.truncate(1)
      }
      :try_again(count) => {
        tile = progress.tile(shelf[place])
        if tile.rewound_to(count) is some(rewound) {
          progress.try_again_from(shelf[place], tile, rewound)
        }

        if 1 < count < words.size { words.truncate(count) }
      }
      :try_again_from_best(count) => {
        if progress.best_tile(shelf[place])?.rewound_to(count) is some(rewound) {
          progress.try_again_from(shelf[place], progress.tile(shelf[place]), rewound)
        }

        if 1 < count < best[place].size { words = copy best[place][..count] }
      }
    }

    progress = json.decode<Progress>(json.encode(progress))
    for i, puzzle in shelf {
      expect progress.tile(puzzle).history == faces_for(working[i])
      expect (progress.best_tile(puzzle)?.history else []) == faces_for(best[i])
      viewable_best = if best[i] == working[i] { [] } else { faces_for(best[i]) }
      expect (progress.viewable_best(puzzle)?.history else []) == viewable_best
      expect progress.is_mastered(puzzle) == (best[i].size == [4, 3][i])
    }
  }
}

test "a saved tile that went from IF to TIGER is read back as TIGER" {
  puzzle = puzzles.shelf().first_where(it => it.start == "..IF.") else panic("IF is shelved")
  var progress = Progress {}
  progress.working["..IF."] = ["TIGER"]
  expect progress.tile(puzzle).history == faces_of("..IF. TIGER")
}

test "from another start, the next tile is the first that lacks its longest chain, or else FOX" {
  shelf = [".FOX.", ".POX.", ".BOX."].map(small_puzzle)
  other = small_puzzle(".FOXY")
  var progress = Progress {}
  for (start, patterns, next) in [
    (".BOX.", ".BOXY", 0),
    (".FOX.", ".FOXY .BOXY", 0),
    (".FOX.", ".POX. .BOX. .BOXY", 1),
    (".POX.", ".BOX. .BOXY", 0),
  ] {
    progress.best[start] = patterns.words().list().map(pattern => "{pattern}")
    expect progress.next_position(other, shelf) == next
    expect shelf.map(puzzle => progress.next_position(puzzle, shelf)) == [1, 2, 0]
  }
}

test "my shelf is in the order of first cuts, through later cuts, fresh starts and saving" {
  var progress = Progress {}
  (pox, box, foxy) = (small_puzzle(".POX."), small_puzzle(".BOX."), small_puzzle(".FOXY"))
  progress.start_afresh(foxy, foxy.fresh)
  expect not progress.cut(foxy, face_of(".BOX."))
  expect progress.cut(pox, face_of(".BOX.")) and progress.cut(fox(), face_of(".BOX."))
  expect progress.cut(box, face_of(".BOXY")) and progress.cut(pox, face_of(".BOXY"))
  progress.start_afresh(pox, progress.tile(pox))
  expect json.decode<Progress>(json.encode(progress)).own_starts() == [".BOX.", ".POX."]
}

test "trying again from any word of a longest chain saves just what cutting by hand would" {
  set_time_limit(120s)
  shelf = puzzles.shelf()
  var progress = Progress {}
  for puzzle in shelf {
    for face in puzzle.longest[1..] { expect progress.cut(puzzle, face) }
  }

  for puzzle in shelf {
    finished = progress.tile(puzzle)
    for word_count in 2..puzzle.target() {
      var by_button = copy progress, by_hand = copy progress
      rewound =
        finished.rewound_to(word_count) else panic("it's neither the first word nor the last")
      by_button.try_again_from(puzzle, finished, rewound)
      by_hand.start_afresh(puzzle, finished)
      for face in puzzle.longest[1..word_count] { expect by_hand.cut(puzzle, face) }
      expect json.encode(by_button) == json.encode(by_hand)
    }
  }
}

test "trying again doesn't replace a tile that has changed since it was seen" {
  var progress = Progress {}
  play_afresh(edit progress, ".POX. .BOXY")
  seen = progress.tile(fox())
  play_afresh(edit progress, ".FOXY")
  progress.try_again_from(fox(), seen, seen.rewound_to(2) else panic("POX is in the middle"))
  expect progress.tile(fox()).history == faces_of(".FOX. .FOXY")
}
