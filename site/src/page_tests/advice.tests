// The sentence that's under the tile while it has no pencil.
import test_tabs
import ./player { advice, cut_all, open_game, open_silent_game, pick_start }

with test_tabs

test "the advice mentions empty spaces only while there are some" {
  tab = open_game()
  tab.click("TIE 1 of 5")
  cut_all(tab, "..THE")
  expect advice(tab) == "Add strokes to THE, or choose an empty space and add a letter."
  cut_all(tab, "LITHE")
  expect advice(tab) == "Every space is used, but LITHE can still become another word."
}

test "the first stroke is explained whenever the shelf's FOX is fresh, and for no other FOX" {
  set_time_limit(120s)
  first_stroke = "One stroke turns this F into a P. Draw it on the tile, or pick P below."
  tab = open_silent_game()
  expect advice(tab) == first_stroke
  cut_all(tab, "EPOXY")
  tab.click("Try again")
  expect advice(tab) == first_stroke
  pick_start(tab, "..FOX")
  expect advice(tab) == "Add strokes to FOX, or choose an empty space and add a letter."
}
