// Keeps the player's tiles in the browser's storage, through reloads, crashes and new versions.
import storage
import ./face { Face }
import ./progress { Progress }
import ./puzzles { Puzzle }
import ./tile { Tile }

// Of the browser's areas, only :unsent outlasts a crash. Earlier versions saved in :local, and what
// they left there stands in while :unsent has nothing that can be read.
live saved_earlier = storage.slot("progress", Progress {})
live saved = storage.slot("progress", @saved_earlier.value, area: :unsent)

pub live progress = @saved.value

// What a crash took is put back a moment after the page opens, unless a save has come first. So
// every save has to wait for this, and the claims in app.stet hold each caller to that.
pub var is_restored = false

// Storage doesn't say when that's over, but it takes a tab's calls for files in turn, after its
// own. So any answer will do, even a refusal. test/slow_disk.mjs checks that this is still so.
task wait_for_restoring {
  _ = await Storage.get_file("progress")
  @is_restored = true
}

// The prover learns nothing from `await until`, so the loop tells it what has been waited for.
pub fn until_restored() {
  while not @is_restored { await until @is_restored }
}

// Whether the latest saved text can't be read. Until it's restored, a later one may yet come.
pub live is_unreadable =
  @is_restored and (@saved.is_unreadable or (@saved.found is none and @saved_earlier.is_unreadable))

// These three are the only saves. Each changes the newest saved tiles, which may be another tab's.

// Returns false if the cut is refused.
pub fn cut(puzzle: Puzzle, next: Face) -> Bool { @saved.change(it => it.cut(puzzle, next)) }

pub fn start_afresh(puzzle: Puzzle, seen: Tile) {
  @saved.change(it => it.start_afresh(puzzle, seen))
}

pub fn try_again_from(puzzle: Puzzle, seen: Tile, rewound: Tile) {
  @saved.change(it => it.try_again_from(puzzle, seen, rewound))
}
