// How the page fits a phone and a laptop.
import test_tabs { css }
import ./player { open_game, open_silent_game, reading, save_tiles }

with test_tabs

test "the tile and the rack fit on a phone, and on a small laptop" {
  (width, height) = each((360, 740), (1366, 660))
  tab = open_game()
  tab.resize(width, height)
  rack = tab.bounding_box(css(".rack"))
  expect rack.y + rack.height <= F64(height)
  expect not tab.overflows_horizontally(css("html"))
}

test "in a short window, the rack stays under the finger, and Enter still cuts" {
  (width, height) = each((844, 390), (375, 553))
  tab = open_game()
  tab.resize(width, height)
  tab.focus("Next space")
  rack = tab.bounding_box(css(".rack"))
  for key in ["Next space", "Previous space", "P"] {
    tab.tap(key)
    expect tab.bounding_box(css(".rack")) == rack
  }

  tab.press("enter")
  expect reading(tab) == "POX"
}

test "the count and the target are just above the tile on a phone, and beside it on a laptop" {
  tab = open_game()
  expect tab.texts(css("#score > *")) == ["1 of 4 words", "The longest chain from FOX has 4."]
  tab.resize(360, 740)
  var score = tab.bounding_box(css("#score")), tile = tab.bounding_box(css("#tile"))
  expect 0.0 <= tile.y - (score.y + score.height) <= 16.0

  tab.resize(1366, 660)
  score = tab.bounding_box(css("#score"))
  tile = tab.bounding_box(css("#tile"))
  expect score.y == tile.y and score.x > tile.x + tile.width
}

test "the offer of a best tile leaves room for the rack on a phone" {
  tab = open_silent_game()
  save_tiles(tab, ".FOX. .POX.", best: player.longest_fox)
  tab.resize(360, 740)
  (offer, rack) = (tab.bounding_box("View best tile"), tab.bounding_box(css(".rack")))
  expect offer.y < tab.bounding_box(css("#tile")).y and rack.y + rack.height <= 740.0
  expect not tab.overflows_horizontally(css("html"))
}
