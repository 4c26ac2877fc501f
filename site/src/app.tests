import test_tabs { css }
import ./page_tests/player { advice, cut_all, open_game, reading }

with test_tabs

test "the tile and the rack fit on a phone, and on a small laptop" {
  (width, height) = each((360, 740), (1366, 660))
  tab = open_game()
  tab.resize(width, height)
  rack = tab.bounding_box(css(".rack"))
  expect rack.y + rack.height <= F64(height)
  expect not tab.overflows_horizontally(css("html"))
}

test "in a short window, the rack stays under the finger, and Enter still cuts" {
  (width, height) = each((844, 390), (375, 553))
  tab = open_game()
  tab.resize(width, height)
  tab.focus("Next space")
  rack = tab.bounding_box(css(".rack"))
  for key in ["Next space", "Previous space", "P"] {
    tab.tap(key)
    expect tab.bounding_box(css(".rack")) == rack
  }

  tab.press("enter")
  expect reading(tab) == "POX"
}

test "the page stands up to aimless clicking and typing" {
  set_time_limit(120s)
  open_game().run_random_steps(60)
}

test "the advice mentions empty spaces only while there are some" {
  tab = open_game()
  tab.click("TIE 1 of 5")
  cut_all(tab, "..THE")
  expect advice(tab) == "Add strokes to THE, or choose an empty space and add a letter."
  cut_all(tab, "LITHE")
  expect advice(tab) == "Every space is used, but LITHE can still become another word."
}
