import test_tabs { css, open_tab }
import ./player { press_all, reading }

with test_tabs

test "a word that's typed is the one that's cut, even if it starts left of the cursor" {
  tab = open_tab("/")
  tab.click("AFT 1 of 5")
  press_all(tab, "c a r t enter")
  expect reading(tab) == "CART" and tab.texts(css("aside h2")) == ["2 of 5 words"]
  press_all(tab, "h e a r t enter")
  expect reading(tab) == "HEART" and tab.texts(css("aside h2")) == ["3 of 5 words"]
  expect tab.is_visible("Next tile")
}

test "a typed word is ready to cut only if it can follow" {
  tab = open_tab("/")
  tab.click("OW 1 of 5")
  press_all(tab, "l o w")
  expect tab.is_visible("Cut LOW")
  press_all(tab, "escape d o g")
  expect tab.is_disabled("Cut")
  tab.press("enter")
  expect reading(tab) == "OW"
}

test "one letter that makes a word is enough" {
  tab = open_tab("/")
  press_all(tab, "p enter")
  expect reading(tab) == "POX"
}
