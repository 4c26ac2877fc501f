// The player's tiles, and which of them is on the bench.
import storage
import ./face { Face }
import ./link
import ./progress { Progress }
import ./puzzles { Puzzle }
import ./tile { Tile }

pub var shelf = puzzles.shelf()
pub live words = @shelf[0].fresh.lexicon

// Of the browser's areas, only :unsent outlasts a crash. Earlier versions saved in :local, and what
// they left there stands in until the first save.
live saved_earlier = storage.slot("progress", Progress {})
live saved = storage.slot("progress", @saved_earlier.value, area: :unsent)
live chosen = storage.slot<Text>("chosen", "")

// The code of the link that sent a tile. It's checked again whenever it's read.
live sent_code = storage.slot<Text>("sent", "")

// What a crash took is put back a moment after the page opens, unless a save has come first.
pub var is_restored = false

// Storage doesn't say when that's over, but it takes a tab's calls for files in turn, after its
// own. So any answer will do, even a refusal. test/slow_disk.mjs checks that this is still so.
task wait_for_restoring {
  _ = await Storage.get_file("progress")
  @is_restored = true
}

// The prover learns nothing from `await until`, so the loop tells it what has been waited for.
pub fn until_restored() {
  while not @is_restored { await until @is_restored }
}

pub live progress = @saved.value

// Whether the latest saved text can't be read. Until it's restored, a later one may yet come.
pub live is_unreadable =
  @is_restored and (@saved.is_unreadable or (@saved.found is none and @saved_earlier.is_unreadable))

pub live puzzle = @shelf.first_where(it => it.start == @chosen.value)
  else (Puzzle.from_pattern(@chosen.value, @words) else @shelf[0])

pub live tile = @progress.tile(@puzzle)
pub live outlook = @tile.outlook()
pub live own_starts = @progress.own_starts()
pub live other_best = @progress.other_best(@puzzle)

// The page is given the sent tile's words only once they may be shown.
live sent = link.tile_in(@sent_code.value, @puzzle)
pub live sent_word_count = @sent?.history.size
pub live revealed = @progress.revealed(@puzzle, @sent)

// The tiles that can be looked at, but not changed.
pub type Exhibit = best | sent

// Each tab has its own, and it isn't saved.
pub var viewing: Exhibit? = none

live viewed = match @viewing {
  some(:best) => @other_best
  some(:sent) => @revealed
  none => none
}

// `tile` is always the one in play, and this is the one on the bench.
pub live shown = @viewed else @tile

// The viewing ends when any tab chooses another tile, or is sent one.
task end_old_viewing {
  restart on @puzzle.start, @sent_code.value

  stop_viewing()
}

// It also ends when another tab makes the tile in play the best.
task end_empty_viewing {
  run while @viewing is not none and @viewed is none

  stop_viewing()
}

pub fn start_viewing(exhibit: Exhibit) {
  claim never uses Storage

  @viewing = exhibit
}

pub fn stop_viewing() {
  claim never uses Storage

  @viewing = none
}

// Returns false if the cut is refused.
pub fn cut(next: Face) -> Bool {
  current = @puzzle
  @saved.change(it => it.cut(current, next))
}

pub fn start_afresh(choice: Puzzle, seen: Tile) {
  @saved.change(it => it.start_afresh(choice, seen))
}

pub fn try_again_from(choice: Puzzle, seen: Tile, rewound: Tile) {
  @saved.change(it => it.try_again_from(choice, seen, rewound))
}

// A tile that was sent from another start is forgotten.
pub fn choose(choice: Puzzle) {
  @sent_code.change(it => if link.tile_in(it, choice) is none { it = "" })
  @chosen.set(choice.start)
}

// Opens a link, or fails with the reason for refusing it.
pub fn receive(code: Str) {
  // No link cuts or scraps a tile.
  claim never uses Progress.cut
  claim never uses Progress.start_afresh
  claim never uses Progress.try_again_from

  choice = link.puzzle_in(code, @words)
  choose(choice)
  if link.tile_in(code, choice) is not none { @sent_code.set(code) }
  stop_viewing()
}

pub fn choose_next() { choose(@shelf[@progress.next_position(@puzzle, @shelf)]) }
