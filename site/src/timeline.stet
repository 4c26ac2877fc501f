// What shows at each moment, as a word is cut, a tile is fired or a whole history is replayed.
import ./face { Face, Scratch }

const seconds_to_read = 0.8
const seconds_to_fire = 2.0

// The tile has the first `word_count` words, and `cut_share` of the last one's new strokes. If it's
// finished, `fired` is how much of its firing is over.
pub data Frame { word_count: Int, cut_share: F64 = 1.0, fired: F64 = 1.0 }

// The scratches that turned the word before the last into the last.
pub fn newest_scratches(history: [Face]) -> List<Scratch> {
  require history.size > 0
  spec last = history.size - 1
  claim every scratch: Scratch {
    result.has(scratch)
      == (history[last].bears(scratch) and (last == 0 or not history[last - 1].bears(scratch)))
  }

  earlier = if history.size > 1 { history[history.size - 2] } else { Face {} }
  history[history.size - 1].scratches_since(earlier)
}

// The last word's other scratches, which show in full while its newest are being cut.
pub fn older_scratches(history: [Face]) -> List<Scratch> {
  require history.size > 0
  spec last = history.size - 1
  claim every scratch: Scratch {
    result.has(scratch)
      == (history[last].bears(scratch) and last > 0 and history[last - 1].bears(scratch))
  }

  newest = newest_scratches(history)
  history[history.size - 1].scratches().filter(scratch => not newest.has(scratch))
}

// Which of a word's new strokes the needle is on.
pub data Needle { word_count: Int, stroke_index: Int }

pub fn Frame.needle(self, history: [Face]) -> Needle? {
  if @cut_share >= 1.0 { return none }
  count = newest_scratches(history[..@word_count]).size
  stroke_index = (@cut_share * F64(count)).floor().to_int_clamped(0, count)
  Needle { word_count: @word_count, stroke_index }
}

fn seconds_to_cut(history: [Face]) -> F64 {
  min(0.3 + 0.13 * F64(newest_scratches(history).size), 1.6)
}

// The last word being cut. It's none once that's over.
pub fn cutting(history: [Face], seconds: F64) -> Frame? {
  cut_share = seconds / seconds_to_cut(history)
  if cut_share < 1.0 { Frame { word_count: history.size, cut_share, fired: 0.0 } } else { none }
}

pub fn firing(history: [Face], seconds: F64) -> Frame? {
  fired = seconds / seconds_to_fire
  if fired < 1.0 { Frame { word_count: history.size, fired } } else { none }
}

// Every word being cut in turn, from a blank tile, with a pause to read each.
pub fn replaying(history: [Face], seconds: F64) -> Frame? {
  claim if result is some(frame) { 1 <= frame.word_count <= history.size }

  var left = seconds
  for word_count in 1..=history.size {
    cutting_time = seconds_to_cut(history[..word_count])
    turn = cutting_time + seconds_to_read
    if left < turn {
      return Frame { word_count, cut_share: min(left / cutting_time, 1.0) }
    }

    left -= turn
  }

  none
}
