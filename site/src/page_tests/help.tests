// The "How to play" dialog.
import test_tabs { css, role }
import ./player { open_game }

with test_tabs

test "the help charts the letters, and keeps its keys from the tile" {
  tab = open_game()
  tab.press("p")
  tab.click("How to play")
  expect tab.name_of(css("#changes li:nth-child(3)")) == "F can become A, B, E, P, R"
  expect tab.count(css("#changes li")) == "CEFHIJKLOPRU".size and tab.count(role(:dialog)) == 1
  expect tab.has_text(role(:dialog), "You can also type a whole word")
  expect tab.has_text(role(:dialog), "The letters that you type show on the tile.")
  expect tab.has_text(role(:dialog), "or a hint's once you've chosen another space, typed letters")
  expect tab.has_text(role(:dialog), "a new tile with the words up to that one already cut.")
  expect tab.texts(css("dialog p strong")) == ["New tile", "Today's tile", "Share"]
  tab.press("q")
  tab.press("escape")
  expect tab.count(role(:dialog)) == 0 and tab.is_enabled("Cut POX")
}
