// The sentence that's under the tile while it has no pencil.
import test_tabs
import ./player { advice, cut_all, open_game }

with test_tabs

test "the advice mentions empty spaces only while there are some" {
  tab = open_game()
  tab.click("TIE 1 of 5")
  cut_all(tab, "..THE")
  expect advice(tab) == "Add strokes to THE, or choose an empty space and add a letter."
  cut_all(tab, "LITHE")
  expect advice(tab) == "Every space is used, but LITHE can still become another word."
}
