// When a tile is finished, and what can then be done with it.
import test_tabs { becomes_true, css, wait }
import ./player { advice, cut_all, open_game, open_silent_game, reading, surface_at, watch }

with test_tabs

test "a tile is finished only when no word can follow" {
  tab = open_game()
  cut_all(tab, ".BOX.")
  expect tab.is_visible("Cut")
  cut_all(tab, ".BOXY")
  expect advice(tab).starts_with("No word can follow BOXY.") and not tab.is_visible("Cut")
}

test "the leaves turn green only when the tile is finished and fired" {
  tab = open_game()
  cut_all(tab, ".BOX.")
  wait(4s)
  expect surface_at(tab, player.blade_of_leaf) == :slip
  cut_all(tab, ".BOXY")
  wait(4s)
  expect surface_at(tab, player.blade_of_leaf) == :green_glaze
}

test "a finished tile replays the player's own words, by itself and again when asked" {
  set_time_limit(120s)
  tab = open_game()
  cut_all(tab, ".FOXY .BOXY")
  expect watch(tab) == "BOXY FOX FOXY BOXY"
  tab.double_click("Replay")
  expect watch(tab) == "FOX FOXY BOXY"
}

test "any word of a finished tile can be held, with only the strokes that it had" {
  tab = open_game()
  cut_all(tab, ".POX. .BOX. .BOXY")
  tab.click("POX")
  wait(10s)
  expect reading(tab) == "POX"
  expect surface_at(tab, player.bowl_of_p) == :clay and surface_at(tab, player.leg_of_r) == :slip
  tab.click("Next tile")
  tab.click("FOX 4 of 4")
  expect reading(tab) == "BOXY"
}

test "leaving a tile ends its replay" {
  set_time_limit(120s)
  tab = open_game()
  cut_all(tab, ".POX. .BOX. .BOXY")
  wait(each(100ms, 7s))
  (button, word) = each(("Next tile", "AFT"), ("Start a fresh tile", "FOX"))
  tab.click(button)
  for _ in 0..8 {
    expect reading(tab) == word
    wait(1s)
  }
}

test "a saved picture is of the finished tile, even while an earlier word is showing" {
  tab = open_game()
  cut_all(tab, ".POX. EPOXY")
  tab.click("POX")
  tab.click("Save picture")
  expect becomes_true(10s, () => tab.downloads().size == 1)
  picture = tab.downloads()[0]
  expect picture.name == "fox-to-epoxy.png"
  expect picture.body[1..].starts_with("PNG") and picture.body.be32(16) == 1640
}

test "after a longest chain, the main button is for the next tile" {
  tab = open_silent_game()
  cut_all(tab, ".POX. .BOX. .BOXY")
  expect tab.texts(css(".workbench .primary")) == ["Next tile"] and not tab.is_visible("Try again")
}
