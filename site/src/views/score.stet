// How many words the tile has been, and its target. It stays by the tile on any screen.
import ../playback
import ../studio
import ../today
import ../viewing { Exhibit }

pub view Score() {
  live history = viewing.tile_on_bench.history
  live target = studio.puzzle.target()

  <div id="score">
    <h2><strong>{@history.size}</strong>" of {@target} words"</h2>
    if today.is_on_bench { <p id="today">"This is today's tile."</p> }
    <p>"The longest chain from {@history[0].word()} has {@target}."</p>
    if viewing.exhibit == :best {
      <strong class="exhibit">"Your best tile"</strong>
    } else if viewing.viewable_best_tile is not none {
      <button class="exhibit" on.click={bring_out(:best)}>"View best tile"</button>
    }
    if viewing.sent_word_count is some(word_count) { <Sent word_count={word_count}/> }
  </div>
}

view Sent(word_count: Int) {
  <div id="sent">
    <p>
      "{word_count} words were sent to you."
      if viewing.viewable_sent_tile is none { " Finish your own tile to see them." }
    </p>
    if viewing.exhibit == :sent {
      <strong class="exhibit">"Sent to you"</strong>
    } else if viewing.viewable_sent_tile is not none {
      <button class="exhibit" on.click={bring_out(:sent)}>"View sent tile"</button>
    }
  </div>
}

fn bring_out(exhibit: Exhibit) {
  viewing.start(exhibit)
  playback.replay()
  Window.focus("tile")
}
