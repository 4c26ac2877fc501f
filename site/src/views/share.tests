import test_tabs
import ../page_tests/player { cut_all, link_to, open_silent_game, save_tiles, share }

with test_tabs

test "a link has the chain only if the tile that's showing is finished, or is the best" {
  set_time_limit(120s)
  tab = open_silent_game()
  cut_all(tab, ".POX.")
  expect share(tab) == link_to(".FOX.")
  cut_all(tab, ".BOXY")
  tab.click("POX")
  expect share(tab) == link_to(".FOX. .POX. .BOXY")
  tab.click("Try again")
  expect share(tab) == link_to(".FOX.")
  cut_all(tab, "EPOXY")
  expect share(tab) == link_to(".FOX. EPOXY")
  tab.click("View best tile")
  expect share(tab) == link_to(".FOX. .POX. .BOXY")
}

test "a best tile that a new word can follow is still shared whole" {
  tab = open_silent_game()
  save_tiles(tab, ".FOX. .POX.", best: ".FOX. .POX.")
  expect share(tab) == link_to(".FOX. .POX.")
}
