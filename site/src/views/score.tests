import test_tabs { css, open_tab }

with test_tabs

test "the count and the target are just above the tile on a phone, and beside it on a laptop" {
  tab = open_tab("/")
  expect tab.texts(css("#score > *")) == ["1 of 4 words", "The longest chain from FOX has 4."]
  tab.resize(360, 740)
  var score = tab.bounding_box(css("#score")), tile = tab.bounding_box(css("#tile"))
  expect 0.0 <= tile.y - (score.y + score.height) <= 16.0

  tab.resize(1366, 660)
  score = tab.bounding_box(css("#score"))
  tile = tab.bounding_box(css("#tile"))
  expect score.y == tile.y and score.x > tile.x + tile.width
}
