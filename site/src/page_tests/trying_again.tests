// Trying again from a word.
import test_tabs { BrowserTab, css, role, wait }
import ./player {
  advice, all_saved, count, cut_all, link_to, open_game, open_silent_game, own_tiles, pick_start,
  press_all, reading, rows, save_tiles, share, surface_at, watch, words,
}

with test_tabs

fn offers(tab: BrowserTab) -> List<Text> { tab.texts(css("button", showing: "Try again from")) }

fn hold_and_try_again(tab: BrowserTab, word: Str) {
  tab.click(word)
  tab.click("Try again from {word}")
}

fn open_dart() -> BrowserTab {
  tab = open_silent_game()
  tab.click("AFT 1 of 5")
  cut_all(tab, "..APT ..ART .DART")
  tab
}

// FOX's best tile has its longest chain, and the one in play has these patterns.
fn view_best_fox(in_play: Str) -> BrowserTab {
  tab = open_silent_game()
  save_tiles(tab, in_play, best: player.longest_fox)
  tab.click("View best tile")
  tab
}

test "a tile that's tried again from ART is saved, and can go on to earn the birds" {
  set_time_limit(120s)
  tab = open_dart()
  expect count(tab) == "4 of 5 words"
  expect advice(tab).ends_with("You can pick a word to try again from.")
  hold_and_try_again(tab, "ART")
  for _ in 0..2 {
    expect reading(tab) == "ART" and count(tab) == "3 of 5 words" and words(tab) == "AFT APT ART"
    expect tab.is_disabled("Rub out") and offers(tab) == []
    expect surface_at(tab, player.blade_of_leaf) == :slip
    tab.reload()
  }

  cut_all(tab, ".CART HEART")
  expect surface_at(tab, player.eye_of_bird) == :clay
  expect tab.is_visible("1 of 18 tiles have their longest chain")
}

test "picking a word isn't suggested when there's none to pick, or no longer chain to find" {
  set_time_limit(120s)
  (patterns, sentence) = each(
    ("EPOXY", "No word can follow EPOXY. You made 2 of 4."),
    (".POX. .BOX. .BOXY", "No word can follow BOXY. You found a longest chain!"),
  )
  tab = open_silent_game()
  cut_all(tab, patterns)
  expect advice(tab) == sentence
}

test "the button is only for a word that's held, and isn't the first or the last" {
  set_time_limit(120s)
  tab = open_dart()
  var passed = Set<Text>()
  for _ in 0..24 {
    wait(500ms)
    passed.add(reading(tab))
    expect offers(tab) == []
  }

  expect passed.size == 4
  for (word, expected) in [("ART", "Try again from ART"), ("AFT", ""), ("DART", "")] {
    tab.click(word)
    expect offers(tab).join("|") == expected
  }

  tab.click("APT")
  expect offers(tab) == ["Try again from APT"]
  tab.click("Replay")
  expect offers(tab) == []
  tab.click("APT")
  tab.click("Try again")
  expect reading(tab) == "AFT" and count(tab) == "1 of 5 words"
}

test "the new tile has no later scratch, takes typing at once, and leaves the best tile alone" {
  set_time_limit(120s)
  tab = open_silent_game()
  cut_all(tab, ".POX. .BOXY")
  wait(12s)
  expect surface_at(tab, player.foot_of_e) == :clay
  tab.click("POX")
  if each(true, false) {
    tab.click("Try again from POX")
  } else {
    tab.press_in("Try again from POX", "enter")
  }

  expect tab.is_focused(css("#tile"))
  expect surface_at(tab, player.bowl_of_p) == :clay and surface_at(tab, player.foot_of_e) == :slip
  expect player.leaf_veins.map(vein => surface_at(tab, vein)) == [:clay, :clay, :slip, :slip]
  press_all(tab, "b enter")
  expect reading(tab) == "BOX" and count(tab) == "3 of 4 words"
  tab.click("View best tile")
  expect watch(tab) == "FOX POX BOXY"
}

test "trying again from the best tile ends the viewing, and the shelf keeps its birds" {
  set_time_limit(120s)
  tab = open_silent_game()
  cut_all(tab, ".POX. .BOX. .BOXY")
  tab.click("Start a fresh tile")
  tab.click("View best tile")
  hold_and_try_again(tab, "BOX")
  expect reading(tab) == "BOX" and count(tab) == "3 of 4 words" and tab.is_visible("Hint")
  expect tab.is_visible("View best tile") and tab.is_visible("FOX 4 of 4")
  expect surface_at(tab, player.eye_of_bird) == :slip
  expect surface_at(tab, player.eye_of_bird, canvas: "#shelf li:first-child canvas") == :clay
}

test "the new tile knows what's out of reach, and can become the best" {
  set_time_limit(120s)
  tab = open_silent_game()
  tab.click("IF 1 of 11")
  cut_all(tab, "SWIFT SWEPT")
  hold_and_try_again(tab, "SWIFT")
  expect count(tab) == "2 of 11 words"
  expect advice(tab) == "There was a longer way, but this tile can still reach 3 words."
  expect rows(tab) == ["IF", "SWIFT", "still to find", "8 words are out of reach"]
  cut_all(tab, "SWEET")
  expect tab.is_visible("Replay") and not tab.is_visible("View best tile")
  tab.click("Try again")
  tab.click("View best tile")
  expect words(tab) == "IF SWIFT SWEET"
}

test "trying again keeps my shelf's order, and a link then has just the start" {
  set_time_limit(120s)
  tab = open_silent_game()
  pick_start(tab, ".CAT.")
  cut_all(tab, ".CATS .EATS SEATS")
  pick_start(tab, "..FOX")
  cut_all(tab, "..POX")
  tab.click("·CAT· 4 of 6")
  hold_and_try_again(tab, "EATS")
  expect words(tab) == "CAT CATS EATS" and own_tiles(tab) == ["··FOX 2 of 5", "·CAT· 4 of 6"]
  expect share(tab) == link_to(".CAT.")
}

test "from the best tile, unfinished words are only scrapped after asking" {
  set_time_limit(120s)
  (in_play, word, kept) =
    each((".FOX. .FOXY", "BOX", "FOX POX BOX"), (".FOX. .POX. .BOX.", "POX", "FOX POX"))
  tab = view_best_fox(in_play)
  before = all_saved(tab)
  hold_and_try_again(tab, word)
  expect tab.has_text(role(:dialog), "Scrap the tile in play?")
  tab.click("Keep it")
  expect all_saved(tab) == before and tab.is_visible("Your best tile") and reading(tab) == word

  tab.click("Try again from {word}")
  tab.click("Scrap it")
  expect words(tab) == kept and tab.is_focused(css("#tile"))
  press_all(tab, "b o x y enter")
  expect words(tab) == "{kept} BOXY"
}

test "nothing is asked if the tile in play is finished, or would lose no word" {
  set_time_limit(120s)
  tab = view_best_fox(each(".FOX. EPOXY", ".FOX. .POX.", ".FOX. .POX. .BOX."))
  hold_and_try_again(tab, "BOX")
  expect tab.count(role(:dialog)) == 0 and words(tab) == "FOX POX BOX" and tab.is_visible("Hint")
}

test "a sent tile can't be tried again from" {
  set_time_limit(120s)
  tab = open_silent_game()
  cut_all(tab, ".POX. EPOXY")
  tab.visit(link_to(".FOX. .POX. .BOX. .BOXY"))
  tab.click("POX")
  expect offers(tab) == ["Try again from POX"]
  tab.click("View sent tile")
  tab.click("POX")
  expect reading(tab) == "POX" and offers(tab) == []
}

test "agreeing to try again doesn't scrap a word that another tab has cut since" {
  set_time_limit(120s)
  (first, second) = (view_best_fox(".FOX. .FOXY"), open_game())
  hold_and_try_again(first, "BOX")
  cut_all(second, ".BOXY")
  first.click("Scrap it")
  expect words(first) == "FOX FOXY BOXY" and words(second) == "FOX FOXY BOXY"
}

test "the tile that's tried again is the one that was asked about, whatever another tab chooses" {
  set_time_limit(120s)
  (first, second) = (view_best_fox(".FOX. .FOXY"), open_game())
  hold_and_try_again(first, "BOX")
  second.click("AFT 1 of 5")
  first.click("Scrap it")
  expect words(first) == "AFT"
  second.click("FOX 4 of 4")
  expect words(second) == "FOX POX BOX"
}

test "a double click on a word only holds it, though the button appears under the pointer" {
  set_time_limit(120s)
  tab = open_dart()
  label = tab.bounding_box(css("#readings .word", text: "APT"))
  tab.double_click(css("#readings .word", text: "APT"))
  expect tab.bounding_box("Try again from APT").overlaps(label)
  expect words(tab) == "AFT APT ART DART"
}

test "far down a long chain, the button moves no row, and brings the new tile into view" {
  set_time_limit(120s)
  (width, height) = each((320, 568), (360, 740), (1366, 660))
  tab = open_silent_game()
  save_tiles(tab, "..IF. .LIP. .LAP. .CAP. .CAR. .EAR. FEAR. PEAR. REAR. BEAR. BEARD")
  tab.click("IF 11 of 11")
  tab.resize(width, height)
  tab.focus("BEAR")
  boxes = tab.bounding_boxes(css("#readings li"))
  tab.tap("BEAR")
  button = tab.bounding_box("Try again from BEAR")
  expect tab.bounding_boxes(css("#readings li")) == boxes and button.overlaps(boxes[9])
  expect not tab.overflows_horizontally(css("html, #readings li, #readings .retry"))

  tab.tap("Try again from BEAR")
  wait(1s)
  tile = tab.bounding_box(css("#tile"))
  expect count(tab) == "10 of 11 words" and tile.y >= 0.0 and tile.y + tile.height <= F64(height)
}
