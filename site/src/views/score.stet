// How many words the tile has been, and its target. It stays by the tile on any screen.
import ../playback
import ../studio

pub view Score() {
  live history = studio.shown.history
  live target = studio.puzzle.target()

  <div id="score">
    <h2><strong>{@history.size}</strong>" of {@target} words"</h2>
    <p>"The longest chain from {@history[0].word()} has {@target}."</p>
    if studio.is_viewing_best {
      <strong class="best">"Your best tile"</strong>
    } else if studio.other_best is not none {
      <button class="best" on.click={view_best()}>"View best tile"</button>
    }
    if studio.sent_word_count is some(word_count) { <Sent word_count={word_count}/> }
  </div>
}

view Sent(word_count: Int) {
  <div id="sent">
    <p>"{word_count} words were sent to you."</p>
  </div>
}

fn view_best() {
  studio.view_best()
  playback.replay()
  Window.focus("tile")
}
