// Cutting the word that's in pencil, and never cutting one by accident.
import test_tabs { css }
import ./player { advice, open_game, open_silent_game, press_all, reading, words }

with test_tabs

test "a word that isn't listed can't be cut" {
  tab = open_game()
  press_all(tab, "r enter")
  expect advice(tab) == "ROX isn't in the word list."
  expect tab.is_disabled("Cut") and reading(tab) == "FOX"
}

test "Enter cuts after a click on a letter, but presses a button that was tabbed to" {
  tab = open_game()
  tab.click("P")
  press_all(tab, "enter enter b")
  tab.press_in("Rub out", "enter")
  expect reading(tab) == "POX" and tab.is_disabled("Rub out")
}

test "wherever the focus is, a word is cut by a new press of Enter, and not by a held one" {
  tab = open_game()
  tab.key_down("enter")
  tab.press("p")
  is_on_tile = each(true, false)
  if not is_on_tile { tab.click(css("h1")) }
  expect tab.is_focused(css("#tile")) == is_on_tile
  tab.key_repeat("enter")
  tab.key_up("enter")
  expect reading(tab) == "FOX"
  tab.press("enter")
  expect reading(tab) == "POX"
}

test "holding Enter on the shelf doesn't cut the word that's in pencil" {
  tab = open_game()
  tab.press("p")
  tab.focus("FOX 1 of 4")
  tab.key_down("enter")
  tab.key_repeat("enter")
  tab.key_up("enter")
  expect reading(tab) == "FOX" and tab.is_enabled("Cut POX")
}

test "a double click on the last cut doesn't skip to the next tile" {
  tab = open_game()
  press_all(tab, "b o x y")
  tab.double_click("Cut BOXY")
  expect reading(tab) == "BOXY"
}

test "a double click on a cut that falls short doesn't scrap the tile" {
  (width, height) = each((360, 740), (1366, 660))
  tab = open_silent_game()
  tab.resize(width, height)
  press_all(tab, "e p o x y")
  tab.double_click("Cut EPOXY")
  expect tab.is_visible("Try again") and words(tab) == "FOX EPOXY"
}
