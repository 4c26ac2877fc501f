// The count of words, the target, and what a tile can still reach.
import test_tabs { css }
import ./player { advice, count, cut_all, open_game, open_silent_game, rows, surface_at }

with test_tabs

test "each word is counted and listed, up to the target" {
  tab = open_game()
  cut_all(tab, ".POX.")
  expect count(tab) == "2 of 4 words"
  expect tab.is_visible("The longest chain from FOX has 4.")
  expect rows(tab) == ["FOX", "POX", "still to find", "still to find"]
  expect tab.attribute(css("#readings li:nth-child(2) .space:nth-child(2) .added"), "d")
    == "M12 0L6 10"
  expect tab.count(css("#readings li:nth-child(2) .space")) == 5
  expect tab.count(css("#readings li:nth-child(2) .used")) == 3
  cut_all(tab, ".BOX. .BOXY")
  expect rows(tab) == ["FOX", "POX", "BOX", "BOXY"]
  expect advice(tab) == "No word can follow BOXY. You found a longest chain!"
}

test "the vine gains leaves with each word, and the birds come with the last" {
  tab = open_game()
  cut_all(tab, ".POX. .BOX.")
  expect player.leaf_veins.map(vein => surface_at(tab, vein)) == [:clay, :clay, :clay, :slip]
  expect surface_at(tab, player.eye_of_bird) == :slip
  cut_all(tab, ".BOXY")
  expect surface_at(tab, player.eye_of_bird) == :clay
}

test "a cut that skips a word says what can still be reached" {
  tab = open_game()
  cut_all(tab, ".BOX.")
  expect rows(tab) == ["FOX", "BOX", "still to find", "1 word is out of reach"]
  expect advice(tab) == "There was a longer way, but this tile can still reach 3 words."
  cut_all(tab, ".BOXY")
  expect advice(tab)
    == "No word can follow BOXY. You made 3 of 4. You can pick a word to try again from."
}

test "the words that are out of reach are counted on one line" {
  tab = open_silent_game()
  tab.click("IF 1 of 11")
  cut_all(tab, "SWIFT SWEPT")
  expect rows(tab) == ["IF", "SWIFT", "SWEPT", "8 words are out of reach"]
}

test "a longest chain is offered only once a tile has fallen short" {
  tab = open_game()
  expect not tab.is_visible("Show a longest chain")
  cut_all(tab, "EPOXY")
  expect tab.texts(css("#solution li")).is_empty()
  tab.click("Show a longest chain")
  expect tab.texts(css("#solution li")) == ["FOX", "POX", "BOX", "BOXY"]
}
