// Plays the cutting of a word, and the replay of a finished tile. It only changes what's shown.
import ./face { Face }
import ./sound
import ./timeline { Frame, Needle }
import ./viewing { Exhibit }

// Which tile is on the bench. A best or a sent one may have the same words as the one in play.
data Subject { exhibit: Exhibit?, history: List<Face> }

// A frame is kept with the tile that it belongs to, so that it's never shown on another.
data Showing { subject: Subject, frame: Frame, is_held: Bool = false }

type Reel = cutting | firing | replaying

var showing: Showing? = none

live on_bench = Subject { exhibit: viewing.exhibit, history: viewing.tile_on_bench.history }

pub live frame = if @showing is some(showing) and showing.subject == @on_bench {
  showing.frame
} else {
  Frame { word_count: viewing.tile_on_bench.history.size }
}

// Whether the player chose that frame, and a replay isn't merely passing it.
pub live is_held = @showing is some(showing) and showing.subject == @on_bench and showing.is_held

pub fn show_cut() {
  if viewing.tile_on_bench.is_finished() {
    play([:cutting, :firing, :replaying])
  } else {
    play([:cutting])
  }
}

pub fn replay() { play([:replaying]) }

// Shows the tile as it was when it had been this many words.
pub fn hold(word_count: Int) {
  play.stop()
  @showing = Showing { subject: @on_bench, frame: Frame { word_count }, is_held: true }
}

task stop_when_the_tile_changes {
  run while @showing is some(showing) and showing.subject != @on_bench

  play.stop()
  @showing = none
}

action play(reels: List<Reel>) {
  restart if running

  subject = copy @on_bench
  history = subject.history
  for reel in reels {
    var seconds = 0.0
    var last_time: F64? = none
    var needle: Needle? = none
    while frame_of(reel, history, seconds) is some(next) {
      still = Frame { word_count: next.word_count }
      prefers_stillness = Window.matches_media("(prefers-reduced-motion: reduce)")
      @showing = Showing { subject, frame: if prefers_stillness { still } else { next } }
      sound_move(needle, next.needle(history))
      needle = next.needle(history)
      now = await Window.next_frame()

      // A hidden tab gets no frames, so a long gap counts as a short one.
      seconds += min(now - (last_time else now), 250.0) / 1000.0
      last_time = now
    }
  }

  @showing = none
}

fn sound_move(from: Needle?, to: Needle?) {
  needle = to else return
  if from != to { sound.scrape() }
  if from?.word_count != needle.word_count { sound.chime(needle.word_count) }
}

fn frame_of(reel: Reel, history: [Face], seconds: F64) -> Frame? {
  match reel {
    :cutting => timeline.cutting(history, seconds)
    :firing => timeline.firing(history, seconds)
    :replaying => timeline.replaying(history, seconds)
  }
}
