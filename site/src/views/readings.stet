// The words that the tile has been, with a place for each one that it can still reach.
import icons { Icon }
import ../face { Face }
import ../bench
import ../moves
import ../playback
import ../studio
import ../viewing
import ./face_icon { FaceIcon }

pub view Readings() {
  live history = viewing.tile_on_bench.history
  live target = studio.puzzle.target()
  live reachable = if bench.is_workable { studio.outlook.reachable } else { @history.size }

  // Nothing is known to be out of reach of a sent tile that a word can still follow.
  live is_left_open = viewing.exhibit == :sent and not viewing.tile_on_bench.is_finished()

  <aside aria-label="Readings">
    <ol id="readings">
      for i in 0..@history.size {
        <li>
          if not bench.is_workable {
            <button
              class="plain"
              aria-current={playback.frame.word_count == i + 1}
              on.click={playback.hold(i + 1)}
            >
              <Reading chain={@history} index={i}/>
            </button>
            if moves.rewound_tile is some(rewound) and rewound.history.size == i + 1 {
              <button class="primary retry" on.click={moves.try_again_from(rewound)}>
                "Try again from {rewound.face().word()}"
              </button>
            }
          } else {
            <Reading chain={@history} index={i}/>
          }
        </li>
      }
      for _ in @history.size..@reachable {
        <li class="open"><span class="sr-only">"still to find"</span></li>
      }
      if @reachable < @target and not @is_left_open {
        <li class="lost">
          "{(@target - @reachable).with_noun("word is", "words are")} out of reach"
        </li>
      }
    </ol>
    <button
      disabled={@history.size == 1 or viewing.exhibit is not none}
      on.click={moves.start_afresh()}
    >
      <Icon name={icons.square_plus}/>"Start a fresh tile"
    </button>
    if not bench.is_workable and @history.size < @target { <Solution key={studio.puzzle.start}/> }
  </aside>
}

view Solution() {
  <details>
    <summary>"Show a longest chain"</summary>
    <ol id="solution">
      for i in 0..studio.puzzle.target() {
        <li><Reading chain={studio.puzzle.longest} index={i}/></li>
      }
    </ol>
  </details>
}

// One word of a chain, with the strokes that it added picked out.
view Reading(chain: [Face], index: Int) {
  <FaceIcon face={chain[index]} earlier={chain[max(index - 1, 0)]}/>
  <span class="word">{chain[index].word()}</span>
}
