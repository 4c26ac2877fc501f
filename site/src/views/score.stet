// How many words the tile has been, and its target. It stays by the tile on any screen.
import ../studio

pub view Score() {
  live history = studio.tile.history
  live target = studio.puzzle.target()

  <div id="score">
    <h2><strong>{@history.size}</strong>" of {@target} words"</h2>
    <p>"The longest chain from {@history[0].word()} has {@target}."</p>
  </div>
}
