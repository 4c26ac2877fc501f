import test_tabs { wait }
import ./player { cut_all, open_game, reading, surface_at, watch }

with test_tabs

test "a finished tile replays the player's own words, by itself and again when asked" {
  set_time_limit(120s)
  tab = open_game()
  cut_all(tab, ".FOXY .BOXY")
  expect watch(tab) == "BOXY FOX FOXY BOXY"
  tab.double_click("Replay")
  expect watch(tab) == "FOX FOXY BOXY"
}

test "strokes are cut one after another" {
  tab = open_game()
  cut_all(tab, ".BOX.")
  wait(200ms)
  expect surface_at(tab, player.foot_of_e) == :slip
  wait(1s)
  expect surface_at(tab, player.foot_of_e) == :clay
}

test "with reduced motion, a word's strokes appear all at once" {
  tab = open_game()
  tab.set_reduced_motion(true)
  if each(true, false) { tab.reload() }
  cut_all(tab, ".BOX.")
  expect surface_at(tab, player.foot_of_e) == :clay
}

test "any word of a finished tile can be held, with only the strokes that it had" {
  tab = open_game()
  cut_all(tab, ".POX. .BOX. .BOXY")
  tab.click("POX")
  wait(10s)
  expect reading(tab) == "POX"
  expect surface_at(tab, player.bowl_of_p) == :clay and surface_at(tab, player.leg_of_r) == :slip
  tab.click("Next tile")
  tab.click("FOX 4 of 4")
  expect reading(tab) == "BOXY"
}

test "the leaves turn green only when the tile is finished and fired" {
  tab = open_game()
  cut_all(tab, ".BOX.")
  wait(4s)
  expect surface_at(tab, player.blade_of_leaf) == :slip
  cut_all(tab, ".BOXY")
  wait(4s)
  expect surface_at(tab, player.blade_of_leaf) == :green_glaze
}

test "leaving a tile ends its replay" {
  set_time_limit(120s)
  tab = open_game()
  cut_all(tab, ".POX. .BOX. .BOXY")
  wait(each(100ms, 7s))
  (button, word) = each(("Next tile", "AFT"), ("Start a fresh tile", "FOX"))
  tab.click(button)
  for _ in 0..8 {
    expect reading(tab) == word
    wait(1s)
  }
}
