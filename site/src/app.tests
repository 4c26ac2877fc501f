import test_tabs { becomes_true, css, wait }
import ./player { advice, cut_all, open_game, press_all, reading, surface_at }

with test_tabs

test "a letter is pencilled first, and shows the clay once it's cut" {
  tab = open_game()
  expect surface_at(tab, player.top_of_f) == :clay
  expect surface_at(tab, player.bowl_of_p) == :slip
  tab.click("P")
  expect reading(tab) == "FOX" and surface_at(tab, player.bowl_of_p) == :pencil
  tab.click("Cut POX")
  wait(1s)
  expect reading(tab) == "POX" and surface_at(tab, player.bowl_of_p) == :clay
  expect surface_at(tab, player.foot_of_e) == :slip
}

test "the rack lights up the letters that fit the cursor's space" {
  tab = open_game()
  expect tab.texts(css(".fits")) == ["A", "B", "E", "F", "P", "R"]
  tab.click("Next space")
  expect tab.texts(css(".fits")) == ["O", "Q"]
  for _ in 0..3 { tab.click("Previous space") }
  expect tab.count(css(".fits")) == 26
}

test "a letter that doesn't fit is refused, and the scratches in its way are shown" {
  tab = open_game()
  tab.press("k")
  expect advice(tab) == "K won't fit in space 2, since it would lose a scratch."
  expect surface_at(tab, player.top_of_f) == :warning
  expect surface_at(tab, player.leg_of_r) == :slip
  tab.press("right")
  expect surface_at(tab, player.top_of_f) == :clay
}

test "a word that isn't listed can't be cut" {
  tab = open_game()
  press_all(tab, "r enter")
  expect advice(tab) == "ROX isn't in the word list."
  expect tab.is_disabled("Cut") and reading(tab) == "FOX"
}

test "pencil can be rubbed out, and scratches can't" {
  tab = open_game()
  press_all(tab, "p enter b")
  tab.click("Rub out")
  expect tab.is_disabled("Rub out")
  press_all(tab, "b o x y backspace")
  expect tab.is_enabled("Cut BOX")
  press_all(tab, "escape backspace backspace ctrl+z enter")
  expect reading(tab) == "POX" and tab.is_disabled("Rub out")
}

test "Enter cuts after a click on a letter, but presses a button that was tabbed to" {
  tab = open_game()
  tab.click("P")
  press_all(tab, "enter enter b")
  tab.press_in("Rub out", "enter")
  expect reading(tab) == "POX" and tab.is_disabled("Rub out")
}

test "wherever the focus is, a word is cut by a new press of Enter, and not by a held one" {
  tab = open_game()
  tab.key_down("enter")
  tab.press("p")
  is_on_tile = each(true, false)
  if not is_on_tile { tab.click(css("h1")) }
  expect tab.is_focused(css("#tile")) == is_on_tile
  tab.key_repeat("enter")
  tab.key_up("enter")
  expect reading(tab) == "FOX"
  tab.press("enter")
  expect reading(tab) == "POX"
}

test "a tile is finished only when no word can follow" {
  tab = open_game()
  cut_all(tab, ".BOX.")
  expect tab.is_visible("Cut")
  cut_all(tab, ".BOXY")
  expect advice(tab).starts_with("No word can follow BOXY.") and not tab.is_visible("Cut")
}

test "a hint gives one letter at a time, and clears away wrong pencil" {
  tab = open_game()
  tab.click("TIE 1 of 5")
  cut_all(tab, "..THE")
  press_all(tab, "left x t a")
  tab.click("Hint")
  expect advice(tab) == "That's part of a good next word. Can you finish it?"
  tab.click("Hint")
  expect tab.is_enabled("Cut LITHE")
  tab.click("Hint")
  expect tab.is_enabled("Cut LITHE") and reading(tab) == "THE"
}

test "the tile and the rack fit on a phone, and on a small laptop" {
  (width, height) = each((360, 740), (1366, 660))
  tab = open_game()
  tab.resize(width, height)
  rack = tab.bounding_box(css(".rack"))
  expect rack.y + rack.height <= F64(height)
  expect not tab.overflows_horizontally(css("html"))
}

test "in a short window, the rack stays under the finger, and Enter still cuts" {
  (width, height) = each((844, 390), (375, 553))
  tab = open_game()
  tab.resize(width, height)
  tab.focus("Next space")
  rack = tab.bounding_box(css(".rack"))
  for key in ["Next space", "Previous space", "P"] {
    tab.tap(key)
    expect tab.bounding_box(css(".rack")) == rack
  }

  tab.press("enter")
  expect reading(tab) == "POX"
}

test "a saved picture is of the finished tile, even while an earlier word is showing" {
  tab = open_game()
  cut_all(tab, ".POX. EPOXY")
  tab.click("POX")
  tab.click("Save picture")
  expect becomes_true(10s, () => tab.downloads().size == 1)
  picture = tab.downloads()[0]
  expect picture.name == "fox-to-epoxy.png"
  expect picture.body[1..].starts_with("PNG") and picture.body.be32(16) == 1640
}

test "the page stands up to aimless clicking and typing" {
  set_time_limit(120s)
  open_game().run_random_steps(60)
}

test "the advice mentions empty spaces only while there are some" {
  tab = open_game()
  tab.click("TIE 1 of 5")
  cut_all(tab, "..THE")
  expect advice(tab) == "Add strokes to THE, or choose an empty space and add a letter."
  cut_all(tab, "LITHE")
  expect advice(tab) == "Every space is used, but LITHE can still become another word."
}
