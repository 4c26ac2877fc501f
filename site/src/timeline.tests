import ./helpers { faces_of }

test "a replay starts blank, only ever adds to the tile, and rests on every word" {
  history = faces_of(".FOX. .POX. .BOX. .BOXY")
  frames = List.filled_by(100, tenth => replaying(history, F64(tenth) / 10.0))
  expect frames[0] == Frame { word_count: 1, cut_share: 0.0 } and frames[99] is none

  steps = frames.filter_map(frame => frame.map(it => (it.word_count, it.cut_share)))
  for i in 1..steps.size {
    expect F64(steps[i - 1].0) + steps[i - 1].1 <= F64(steps[i].0) + steps[i].1
  }

  for word_count in 1..=4 { expect steps.count(step => step == (word_count, 1.0)) >= 7 }
}

test "the needle goes through a word's new strokes, and then lifts" {
  history = faces_of(".FOX. .BOX. .BOXY")
  needles =
    [0.0, 0.5, 0.9, 1.0].map(cut_share => Frame { word_count: 2, cut_share }.needle(history))
  expect needles.map(needle => needle?.stroke_index) == [0, 1, 2, none]
}

test "cutting a word leaves the earlier ones alone" {
  history = faces_of(".FOX. .POX.")
  expect newest_scratches(history) == [Scratch { space: 1, stroke: :northeast }]
  expect cutting(history, 0.0) == Frame { word_count: 2, cut_share: 0.0, fired: 0.0 }
  expect cutting(history, 0.5) is none
}

test "a word's older scratches are all those of the word before it" {
  history = faces_of(".FOX. .POX. .BOXY")
  expect older_scratches(history[..1]).is_empty()
  expect older_scratches(history) == history[1].scratches()
}
