// Typing a word as a run of letters. hints.tests has typing after a hint.
import test_tabs { css }
import ./player { advice, count, cut_on, open_silent_game, press_all, reading, saved_text, typed }

with test_tabs

test "a word that's typed is the one that's cut, even if it starts left of the cursor" {
  tab = open_silent_game()
  tab.click("AFT 1 of 5")
  press_all(tab, "c a r t enter")
  expect reading(tab) == "CART" and count(tab) == "2 of 5 words"
  press_all(tab, "h e a r t enter")
  expect reading(tab) == "HEART" and count(tab) == "3 of 5 words"
  expect tab.is_visible("Next tile")
}

test "a typed word is ready to cut only if it can follow" {
  tab = open_silent_game()
  tab.click("OW 1 of 5")
  press_all(tab, "l o w")
  expect tab.is_visible("Cut LOW")
  press_all(tab, "escape d o g")
  expect tab.is_disabled("Cut")
  tab.press("enter")
  expect reading(tab) == "OW"
}

test "one letter that makes a word is enough" {
  tab = open_silent_game()
  press_all(tab, "p enter")
  expect reading(tab) == "POX"
}

test "a run that has slipped is shown, and cuts nothing until it's cleared" {
  (tile, keys, letters, reason, word) = each(
    ("AFT 1 of 5", "s h a r p", "SHARP", "P won't fit in space 5", "CART"),
    ("AFT 1 of 5", "x c a r t", "XCART", "The X didn't fit, so nothing can be cut.", "CART"),
    ("IF 1 of 11", "m a n y", "MANY", "Your letters ran past the last space, so nothing", "MAY"),
  )
  tab = open_silent_game()
  tab.click(tile)
  press_all(tab, "{keys} enter")
  expect typed(tab) == "Typed {letters} Can't be cut" and tab.is_disabled("Cut")
  expect advice(tab).starts_with(reason) and saved_text(tab) is none

  tab.press("escape")
  expect typed(tab) == ""
  for letter in word.lower_ascii().chars { tab.press("{letter}") }
  expect typed(tab) == "Typed {word}"
  tab.press("enter")
  expect reading(tab) == word and typed(tab) == ""
}

test "a stray letter that left no pencil shows, and can be rubbed out" {
  tab = open_silent_game()
  tab.press("x")
  expect tab.texts(css("#run strong")) == ["X"]
  tab.click("Rub out")
  press_all(tab, "p k")
  expect tab.is_disabled("Cut")
  tab.press("backspace")
  expect typed(tab) == "Typed P" and tab.is_enabled("Cut POX")
}

test "a typed word is cut in the place where its run put it" {
  (keys, pattern) = each(
    ("e a r", "..EAR"),
    ("e a r s", ".EARS"),
    ("e a r s backspace", "..EAR"),
    ("e a r s backspace escape left e a r", ".EAR."),
  )
  tab = open_silent_game()
  tab.click("IF 1 of 11")
  press_all(tab, "{keys} enter")
  expect cut_on(tab, "..IF.") == [pattern]
}

test "a run and its pencil don't carry over to another tile, even one that reads the same" {
  tab = open_silent_game()
  tab.click("IN 1 of 9")
  press_all(tab, "k i n enter s k i n")
  expect tab.is_enabled("Cut SKIN")
  tab.click("KIN 1 of 6")
  expect tab.is_disabled("Rub out")
  press_all(tab, "k i n d")
  expect tab.is_enabled("Cut KIND")
}

test "AJAR can be cut on IF, with its last space empty" {
  tab = open_silent_game()
  tab.click("IF 1 of 11")
  press_all(tab, "a j a r enter")
  expect cut_on(tab, "..IF.") == ["AJAR."]
}
