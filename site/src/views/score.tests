import test_tabs { becomes_true, css, wait }
import ../page_tests/player {
  advice, all_saved, count, cut_all, open_game, open_silent_game, point_at, press_all, reading,
  save_tiles, saved_text, watch, words,
}

with test_tabs

test "the count and the target are just above the tile on a phone, and beside it on a laptop" {
  tab = open_game()
  expect tab.texts(css("#score > *")) == ["1 of 4 words", "The longest chain from FOX has 4."]
  tab.resize(360, 740)
  var score = tab.bounding_box(css("#score")), tile = tab.bounding_box(css("#tile"))
  expect 0.0 <= tile.y - (score.y + score.height) <= 16.0

  tab.resize(1366, 660)
  score = tab.bounding_box(css("#score"))
  tile = tab.bounding_box(css("#tile"))
  expect score.y == tile.y and score.x > tile.x + tile.width
}

test "a best tile can be replayed, held and saved after a fresh start, and then POX comes back" {
  set_time_limit(120s)
  tab = open_silent_game()
  cut_all(tab, ".POX. .BOX. .BOXY")
  expect not tab.is_visible("View best tile")
  tab.click("Start a fresh tile")
  cut_all(tab, ".POX.")
  tab.reload()
  before = all_saved(tab)

  tab.click("View best tile")
  expect tab.texts(css("#score > *"))
    == ["4 of 4 words", "The longest chain from FOX has 4.", "Your best tile"]
  expect advice(tab).starts_with("This is your best tile from FOX.")
  expect watch(tab) == "FOX POX BOX BOXY"
  tab.click("Replay")
  expect reading(tab) == "FOX"
  tab.click("BOX")
  wait(3s)
  expect reading(tab) == "BOX"
  tab.click("Save picture")
  expect becomes_true(10s, () => tab.downloads().size == 1)
  expect tab.downloads()[0].name == "fox-to-boxy.png"

  tab.focus(css("#tile"))
  press_all(tab, "b o x enter")
  tab.click("Back to the tile in play")
  expect reading(tab) == "POX" and count(tab) == "2 of 4 words"
  expect tab.is_disabled("Rub out") and all_saved(tab) == before
}

test "nothing is pencilled, cut or scrapped while viewing, even if a new word can follow the best" {
  best = each(".FOX. .POX. .BOX. .BOXY", ".FOX. .POX. .BOX.")
  tab = open_silent_game()
  save_tiles(tab, ".FOX. .POX.", best: best)
  before = saved_text(tab)
  press_all(tab, "b o x")
  tab.click("View best tile")
  press_all(tab, "enter b o x y enter")
  for _ in 0..2 { tab.click(css("#tile")) }
  expect words(tab) == best.replace(".", "")
  expect tab.is_enabled("Replay") and tab.is_disabled("Start a fresh tile")
  expect not tab.is_visible("Hint") and not tab.is_visible("Try again")
  expect tab.count(css(".rack")) == 0

  tab.click("Back to the tile in play")
  expect words(tab) == "FOX POX" and saved_text(tab) == before
  expect tab.is_visible("Hint") and tab.count(css(".rack")) == 1
}

test "a drag that began before the viewing pencils nothing" {
  tab = open_silent_game()
  save_tiles(tab, ".FOX. .POX.", best: player.longest_fox)
  point_at(tab, (330.0, 310.0))
  tab.pointer_down()
  tab.press_in("View best tile", "enter")
  point_at(tab, (386.0, 402.0))
  tab.pointer_up()
  tab.click("Back to the tile in play")
  expect tab.is_disabled("Rub out")
}

test "the best tile is offered beside a shorter one that's finished, and only for its own start" {
  set_time_limit(120s)
  tab = open_silent_game()
  save_tiles(tab, ".FOX. .POX.", best: player.longest_fox)
  cut_all(tab, "EPOXY")
  tab.click("View best tile")
  expect words(tab) == "FOX POX BOX BOXY"
  tab.click("AFT 1 of 5")
  expect words(tab) == "AFT" and tab.is_visible("Hint") and not tab.is_visible("View best tile")
  tab.click("FOX 4 of 4")
  expect words(tab) == "FOX POX EPOXY" and tab.is_visible("View best tile")
}

test "another tab plays on during a viewing, which ends if its tile becomes the best" {
  set_time_limit(120s)
  (viewer, other) = (open_silent_game(), open_game())
  save_tiles(viewer, ".FOX. .POX.", best: player.longest_fox)
  viewer.click("View best tile")
  cut_all(other, ".BOX.")
  expect words(viewer) == "FOX POX BOX BOXY" and viewer.is_visible("Your best tile")
  viewer.click("Back to the tile in play")
  expect words(viewer) == "FOX POX BOX"

  viewer.click("View best tile")
  cut_all(other, ".BOXY")
  expect not viewer.is_visible("Your best tile")
  other.click("Start a fresh tile")
  expect words(viewer) == "FOX"
}

test "the offer of a best tile leaves room for the rack on a phone" {
  tab = open_silent_game()
  save_tiles(tab, ".FOX. .POX.", best: player.longest_fox)
  tab.resize(360, 740)
  (offer, rack) = (tab.bounding_box("View best tile"), tab.bounding_box(css(".rack")))
  expect offer.y < tab.bounding_box(css("#tile")).y and rack.y + rack.height <= 740.0
  expect not tab.overflows_horizontally(css("html"))
}
