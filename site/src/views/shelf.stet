// Every tile, each shown at its best.
import ../puzzles { Puzzle }
import ../scene { Scene }
import ../saves
import ../studio
import ./tile_picture { TilePicture }

// This is one plank on a wide screen, and two on a phone.
const tiles_to_a_row = 6

pub view Shelf() {
  live mastered = studio.shelf.count(puzzle => saves.progress.is_mastered(puzzle))

  <section id="shelf">
    <header>
      <h2>"The shelf"</h2>
      <p>"{@mastered} of {studio.shelf.size} tiles have their longest chain"</p>
    </header>
    <ul>
      for puzzle in studio.shelf {
        <li><ShelvedTile puzzle={puzzle} label={puzzle.fresh.face().word()}/></li>
      }
    </ul>
  </section>
}

// Each tile needs a search and a painting, so only the rows that are nearly in view are drawn.
pub view OwnShelf() {
  live rows = studio.own_starts.chunks(tiles_to_a_row).list()

  <section id="own-shelf">
    <header>
      <h2>"Your tiles"</h2>
      if @rows.is_empty() { <p>"Any other start joins this shelf at its first cut."</p> }
    </header>
    if not @rows.is_empty() {
      <div>
        for i, row in @rows key i row_height 170 {
          <ul class="own-row">
            for start in row { <OwnTile start={start}/> }
          </ul>
        }
      </div>
    }
  </section>
}

// A word may be here in several places, so its label has a dot for each empty space.
view OwnTile(start: Str) {
  live puzzle = Puzzle.from_pattern(start, studio.words)

  // Storage that's been edited may have a start such as ".fox.". That reads as .FOX., whose tiles
  // are saved only under capitals, so without this check it would put a stray copy on the shelf.
  if @puzzle is some(puzzle) and puzzle.start == start {
    <li><ShelvedTile puzzle={puzzle} label={start.replace(".", "·")}/></li>
  }
}

view ShelvedTile(puzzle: Puzzle, label: Str) {
  live tile = saves.progress.best_tile(puzzle) else saves.progress.tile(puzzle)

  <button
    class="plain"
    class.mastered={@tile.history.size == puzzle.target()}
    aria-current={puzzle.start == studio.puzzle.start}
    on.click={studio.go_to(puzzle)}
  >
    <TilePicture scene={Scene.of(puzzle, @tile)} pixels={400} aria-hidden="true"/>
    <span>
      "{label} "<small>"{@tile.history.size} of {puzzle.target()}"</small>
    </span>
  </button>
}
