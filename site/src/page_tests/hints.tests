// Hints, and typing after one.
import test_tabs { BrowserTab, css }
import ./player {
  advice, cut_all, cut_on, link_to, open_game, open_silent_game, press_all, reading, typed,
}

with test_tabs

test "a hint gives one letter at a time, and clears away wrong pencil" {
  tab = open_game()
  tab.click("TIE 1 of 5")
  cut_all(tab, "..THE")
  press_all(tab, "left x t a")
  tab.click("Hint")
  expect advice(tab) == "That's part of a good next word. Can you finish it?"
  tab.click("Hint")
  expect tab.is_enabled("Cut LITHE")
  tab.click("Hint")
  expect tab.is_enabled("Cut LITHE") and reading(tab) == "THE"
}

fn open_hinted(start: Str) -> BrowserTab {
  tab = open_silent_game()
  tab.visit(link_to(start))
  tab.click("Hint")
  tab
}

test "a word that's typed straight after a hint is the one that's cut" {
  set_time_limit(120s)
  (start, keys, pattern, open_places) = each(
    ("BAIL.", "b a k e", "BAKE.", 3),
    ("..AFT", "r a f t", ".RAFT", 2),
    ("...OW", "b l o w", ".BLOW", 0),
  )
  tab = open_hinted(start)
  press_all(tab, keys)
  expect typed(tab) == "Typed {pattern.replace(".", "")}"
  tab.press("enter")
  expect cut_on(tab, start) == [pattern] and tab.count(css("#readings .open")) == open_places
}

test "a slip after a hint cuts nothing, and Backspace doesn't bring the hint back" {
  tab = open_hinted("BAIL.")
  press_all(tab, "b a x e enter")
  expect advice(tab).starts_with("The A didn't fit") and cut_on(tab, "BAIL.") == []
  press_all(tab, "backspace backspace backspace backspace")
  expect tab.is_disabled("Rub out")
}

test "a hint can be cut as it is, or finished by typing or from the rack" {
  set_time_limit(120s)
  (start, rack, keys, pattern) = each(
    ("BAIL.", "", "right e", "BAKE."),
    ("BAIL.", "", "k e", "BAKE."),
    ("BAIL.", "K E", "", "BAKE."),
    ("..AFT", "", "", "..APT"),
  )
  tab = open_hinted(start)
  for letter in rack.words() { tab.click(letter) }
  press_all(tab, "{keys} enter")
  expect cut_on(tab, start) == [pattern]
}

test "a hint is still named after an arrow key, though typing then only fills a space" {
  unfinished_hint = "That's part of a good next word. Can you finish it?"
  tab = open_hinted("BAIL.")
  press_all(tab, "right right")
  expect advice(tab) == unfinished_hint
  tab.press("s")
  expect typed(tab) == "" and advice(tab) == "BAKLS isn't in the word list."
  tab.press("backspace")
  expect advice(tab) == unfinished_hint
}

test "a press of Hint that changes nothing neither lets a run begin, nor stops one from beginning" {
  tab = open_hinted("..AFT")
  tab.click("Hint")
  press_all(tab, "r a f t")
  expect typed(tab) == "Typed RAFT"
  expect advice(tab) == "RAFT is a word. Once it's cut, there's no going back."

  tab.press("escape")
  tab.click("Hint")
  tab.press("left")
  tab.click("Hint")
  press_all(tab, "a r")
  expect typed(tab) == "" and tab.is_enabled("Cut ART")
}
