// Scrapping the tile in play, to begin again from its start.
import test_tabs { css, role, wait }
import ./player { all_saved, cut_all, open_game, open_silent_game, reading, save_tiles, words }

with test_tabs

test "after falling short, the main button starts a fresh tile without asking" {
  tab = open_silent_game()
  tab.click("IF 1 of 11")
  cut_all(tab, "SWIFT SWEPT")
  expect tab.texts(css(".workbench .primary")) == ["Try again"] and tab.is_enabled("Next tile")
  tab.click("Try again")
  expect reading(tab) == "IF" and tab.count(role(:dialog)) == 0
  tab.click("View best tile")
  expect words(tab) == "IF SWIFT SWEPT"
}

test "an unfinished tile is only scrapped after asking" {
  tab = open_game()
  expect tab.is_disabled("Start a fresh tile")
  cut_all(tab, ".POX.")
  tab.click("Start a fresh tile")
  tab.click("Keep it")
  expect reading(tab) == "POX"
  tab.click("Start a fresh tile")
  tab.click("Scrap it")
  expect reading(tab) == "FOX"
}

test "the tile that's scrapped is the one that was asked about, whatever another tab chooses" {
  set_time_limit(120s)
  (first, second) = (open_game(), open_game())
  cut_all(first, ".POX.")
  first.click("Start a fresh tile")
  second.click("AFT 1 of 5")
  cut_all(second, "..APT")
  first.click("Scrap it")
  expect first.texts(css("#shelf li"))[..2] == ["FOX 1 of 4", "AFT 2 of 5"]
}

test "agreeing to scrap a tile doesn't scrap words that another tab has cut since" {
  set_time_limit(120s)
  (first, second) = (open_game(), open_game())
  cut_all(first, ".POX.")
  first.click("Start a fresh tile")
  cut_all(second, ".BOX.")
  first.click("Scrap it")
  expect reading(first) == "BOX" and reading(second) == "BOX"
}

test "a tab that still shows a finished tile doesn't scrap the one that has taken its place" {
  tab = open_game()
  cut_all(tab, "EPOXY")
  save_tiles(tab, ".FOX. .POX. .BOX.", best: ".FOX. EPOXY", is_heard: false)
  tab.click("Start a fresh tile")
  expect reading(tab) == "BOX"
  tab.reload()
  expect reading(tab) == "BOX"
}

test "a fresh start and trying again ask different questions, and Escape declines either" {
  set_time_limit(120s)
  tab = open_silent_game()
  cut_all(tab, ".POX. .BOX. .BOXY")
  tab.click("Start a fresh tile")
  cut_all(tab, ".FOXY")
  before = all_saved(tab)

  tab.click("Start a fresh tile")
  expect tab.is_visible("Scrap this tile?")
  expect tab.is_visible("You'll begin again from FOX, on new clay.")
  tab.press("escape")
  expect words(tab) == "FOX FOXY" and all_saved(tab) == before

  tab.click("View best tile")
  tab.click("BOX")
  tab.click("Try again from BOX")
  expect tab.is_visible("Scrap the tile in play?")
  expect tab.is_visible(
    "It reads FOXY, and isn't finished. You'll begin again from BOX, on new clay. "
      + "Your best tile is kept."
  )
  tab.press("escape")
  expect tab.count(role(:dialog)) == 0 and all_saved(tab) == before
  wait(5s)
  expect tab.is_visible("Your best tile") and reading(tab) == "BOX"
}
