// Choosing a start with "New tile" or "Next tile".
import test_tabs { css, role }
import ./player {
  count, cut_all, open_game, open_silent_game, own_tiles, pick_start, press_all, reading,
  save_tiles,
}

with test_tabs

test "a word's places are offered with their targets, and typing it leaves no pencil" {
  set_time_limit(120s)
  tab = open_silent_game()
  tab.click("New tile")
  for (word, answer, places) in [
    ("cat", "Pick a place for CAT.", "CAT.. 5 words|.CAT. 6 words|..CAT 5 words"),
    ("QZX", "QZX isn't in the word list.", ""),
    (" Heart ", "No word can follow HEART, wherever it stands.", ""),
    (
      "I",
      "Pick a place for I.",
      "I.... 11 words|.I... 12 words|..I.. 12 words|...I. 12 words|....I 11 words",
    ),
    ("JAZZ", "Pick a place for JAZZ.", "JAZZ. 2 words|.JAZZ No word can follow"),
  ] {
    tab.type("Starting word", word)
    expect tab.count(css("#places li")) == 0
    tab.press("enter")
    expect tab.texts(css("#answer")) == [answer]
    expect tab.texts(css("#places li")).join("|") == places
  }

  expect tab.is_enabled("JAZZ. 2 words") and tab.is_disabled(".JAZZ No word can follow")
  tab.press_in("JAZZ. 2 words", "p")
  tab.press("escape")
  expect tab.count(role(:dialog)) == 0 and reading(tab) == "FOX" and tab.is_disabled("Rub out")
}

test "a start is the same tile however it's reached, and another place is another tile" {
  set_time_limit(120s)
  tab = open_silent_game()
  press_all(tab, "p enter")
  pick_start(tab, ".FOX.")
  expect reading(tab) == "POX" and count(tab) == "2 of 4 words" and own_tiles(tab) == []

  pick_start(tab, "..FOX")
  expect reading(tab) == "FOX" and count(tab) == "1 of 5 words" and tab.is_focused(css("#tile"))
  cut_all(tab, "..POX ..BOX INBOX UNBOX")
  expect count(tab) == "5 of 5 words" and own_tiles(tab) == ["··FOX 5 of 5"]
  tab.click("FOX 2 of 4")
  expect reading(tab) == "POX"
}

test "any start that a word can follow may be the chosen one, and FOX stands in for the rest" {
  (start, word, word_count) = each(
    ("..I..", "I", "1 of 12 words"),
    ("HEART", "FOX", "1 of 4 words"),
    ("QZX..", "FOX", "1 of 4 words"),
  )
  tab = open_game()
  tab.store(:local, "chosen", "\"{start}\"")
  expect reading(tab) == word and count(tab) == word_count
}

test "the last tile can be played to its target, and the first comes after it" {
  set_time_limit(120s)
  tab = open_game()
  tab.click("IF 1 of 11")
  cut_all(tab, ".LIP. .LAP. .CAP. .CAR. .EAR. FEAR. PEAR. REAR. BEAR. BEARD")
  expect count(tab) == "11 of 11 words"
  tab.click("Next tile")
  expect reading(tab) == "FOX"
}

test "from a start of my own, the next tile is the first that lacks its longest chain" {
  tab = open_silent_game()
  save_tiles(tab, ".CAT. .BATH", best: player.longest_fox)
  tab.click("·CAT· 2 of 6")
  tab.click("Next tile")
  expect reading(tab) == "AFT"
}
