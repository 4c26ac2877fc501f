// Every tile, each shown at its best.
import ../bench
import ../puzzles { Puzzle }
import ../scene { Scene }
import ../studio
import ./tile_picture { TilePicture }

pub view Shelf() {
  live mastered = studio.shelf.count(puzzle => studio.progress.is_mastered(puzzle))

  <section id="shelf">
    <header>
      <h2>"The shelf"</h2>
      <p>"{@mastered} of {studio.shelf.size} tiles have their longest chain"</p>
    </header>
    <ul>
      for puzzle in studio.shelf { <li><ShelvedTile puzzle={puzzle}/></li> }
    </ul>
  </section>
}

view ShelvedTile(puzzle: Puzzle) {
  live tile = studio.progress.best_tile(puzzle) else studio.progress.tile(puzzle)

  <button
    class="plain"
    class.mastered={@tile.history.size == puzzle.target()}
    aria-current={puzzle.start == studio.puzzle.start}
    on.click={bench.go_to(puzzle)}
  >
    <TilePicture scene={Scene.of(puzzle, @tile)} pixels={400} aria-hidden="true"/>
    <span>
      "{@tile.history[0].word()} "<small>"{@tile.history.size} of {puzzle.target()}"</small>
    </span>
  </button>
}
