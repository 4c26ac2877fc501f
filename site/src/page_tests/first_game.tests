// The game that README.md shows, key by key.
import test_tabs
import ./player { advice, count, open_game, press_all, reading, surface_at, watch }

with test_tabs

test "the README's first game goes from a fresh FOX to the birds" {
  set_time_limit(120s)
  tab = open_game()
  expect reading(tab) == "FOX"
  for (keys, word, button, word_count) in [
    ("p", "FOX", "Cut POX", "1 of 4 words"),
    ("enter", "POX", "Cut", "2 of 4 words"),
    ("b", "POX", "Cut BOX", "2 of 4 words"),
    ("enter", "BOX", "Cut", "3 of 4 words"),
    ("b o x y", "BOX", "Cut BOXY", "3 of 4 words"),
    ("enter", "BOXY", "Next tile", "4 of 4 words"),
  ] {
    expect surface_at(tab, player.eye_of_bird) == :slip
    press_all(tab, keys)
    expect reading(tab) == word and tab.is_visible(button) and count(tab) == word_count
  }

  expect advice(tab) == "No word can follow BOXY. You found a longest chain!"
  expect watch(tab) == "BOXY FOX POX BOX BOXY"
  expect surface_at(tab, player.eye_of_bird) == :clay
}
