import test_tabs { css, role }
import ../page_tests/player { cut_all, open_silent_game, reading, words }

with test_tabs

test "after falling short, the main button starts a fresh tile without asking" {
  tab = open_silent_game()
  tab.click("IF 1 of 11")
  cut_all(tab, "SWIFT SWEPT")
  expect tab.texts(css(".workbench .primary")) == ["Try again"] and tab.is_enabled("Next tile")
  tab.click("Try again")
  expect reading(tab) == "IF" and tab.count(role(:dialog)) == 0
  tab.click("View best tile")
  expect words(tab) == "IF SWIFT SWEPT"
}

test "after a longest chain, the main button is for the next tile" {
  tab = open_silent_game()
  cut_all(tab, ".POX. .BOX. .BOXY")
  expect tab.texts(css(".workbench .primary")) == ["Next tile"] and not tab.is_visible("Try again")
}
