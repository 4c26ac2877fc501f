// Pencilling a word in, and rubbing it out.
import test_tabs { css, wait }
import ./player { advice, link_to, open_game, open_silent_game, press_all, reading, surface_at }

with test_tabs

test "a letter is pencilled first, and shows the clay once it's cut" {
  tab = open_game()
  expect surface_at(tab, player.top_of_f) == :clay
  expect surface_at(tab, player.bowl_of_p) == :slip
  tab.click("P")
  expect reading(tab) == "FOX" and surface_at(tab, player.bowl_of_p) == :pencil
  tab.click("Cut POX")
  wait(1s)
  expect reading(tab) == "POX" and surface_at(tab, player.bowl_of_p) == :clay
  expect surface_at(tab, player.foot_of_e) == :slip
}

test "the rack lights up the letters that fit the cursor's space" {
  tab = open_game()
  expect tab.texts(css(".fits")) == ["A", "B", "E", "F", "P", "R"]
  tab.click("Next space")
  expect tab.texts(css(".fits")) == ["O", "Q"]
  for _ in 0..3 { tab.click("Previous space") }
  expect tab.count(css(".fits")) == 26
}

test "a letter that doesn't fit is refused, and the scratches in its way are shown" {
  tab = open_game()
  tab.press("k")
  expect advice(tab) == "K won't fit in space 2, since it would lose a scratch."
  expect surface_at(tab, player.top_of_f) == :warning
  expect surface_at(tab, player.leg_of_r) == :slip
  tab.press("right")
  expect surface_at(tab, player.top_of_f) == :clay
}

test "pencil can be rubbed out, and scratches can't" {
  tab = open_game()
  press_all(tab, "p enter b")
  tab.click("Rub out")
  expect tab.is_disabled("Rub out")
  press_all(tab, "b o x y backspace")
  expect tab.is_enabled("Cut BOX")
  press_all(tab, "escape backspace backspace ctrl+z enter")
  expect reading(tab) == "POX" and tab.is_disabled("Rub out")
}

test "letters from the rack only fill spaces one at a time" {
  tab = open_silent_game()
  tab.click("AFT 1 of 5")
  for letter in ["C, which doesn't fit", "A", "R", "T"] { tab.click(letter) }
  expect tab.is_enabled("Cut ART")
}

test "letters with a gap between them can't be cut until it's filled" {
  tab = open_silent_game(address: link_to(".A..."))
  press_all(tab, "right right t")
  expect advice(tab) == "A word can't have an empty space in it." and tab.is_disabled("Cut")
  press_all(tab, "left left n")
  expect tab.is_enabled("Cut ANT")
}
