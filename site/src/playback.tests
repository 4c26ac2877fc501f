import test_tabs { BrowserTab, role, wait }
import ./page_tests/player {
  cut_all, link_to, open_game, open_silent_game, press_all, reading, save_tiles, surface_at, words,
}

with test_tabs

test "strokes are cut one after another" {
  tab = open_game()
  cut_all(tab, ".BOX.")
  wait(200ms)
  expect surface_at(tab, player.foot_of_e) == :slip
  wait(1s)
  expect surface_at(tab, player.foot_of_e) == :clay
}

test "with reduced motion, a word's strokes appear all at once" {
  tab = open_game()
  tab.set_reduced_motion(true)
  if each(true, false) { tab.reload() }
  cut_all(tab, ".BOX.")
  expect surface_at(tab, player.foot_of_e) == :clay
}

// The sent tile and the one in play both have CAT and then these words.
fn hold_sent_twin_and_go_back(patterns: Str) -> BrowserTab {
  tab = open_game()
  tab.visit(link_to(".CAT. {patterns}"))
  cut_all(tab, ".BATH")
  tab.click("Try again")
  cut_all(tab, patterns)
  tab.click("View sent tile")
  tab.click("CAT")
  expect reading(tab) == "CAT"
  tab.click("Back to the tile in play")
  tab
}

test "the tile in play has its last word and its leaves, after a sent one like it was held" {
  set_time_limit(120s)
  tab = hold_sent_twin_and_go_back(".CATS")
  veins = [(159.0, 485.0), (293.0, 473.0), (428.0, 485.0)]
  expect reading(tab) == "CATS"
  expect veins.map(vein => surface_at(tab, vein)) == [:clay, :clay, :slip]
}

test "pencil goes on the last word, after a sent tile with the same words was held" {
  set_time_limit(120s)
  tab = hold_sent_twin_and_go_back(".CATS .EATS")
  press_all(tab, "f e a t s")
  top_of_first_f = (132.0, 218.0)
  bar_of_e = (302.0, 310.0)
  expect reading(tab) == "EATS" and tab.is_enabled("Cut FEATS")
  expect surface_at(tab, top_of_first_f) == :pencil and surface_at(tab, bar_of_e) == :clay
}

table Button | label: Str {
  view_best  | "View best tile"
  view_sent  | "View sent tile"
  replay     | "Replay"
  hold_fox   | "FOX"
  hold_pox   | "POX"
  try_again  | "Try again from POX"
  back       | "Back to the tile in play"
}

// What the tile in play may have. The best tile is the last of these.
table Stage | patterns: Str {
  fox       | ".FOX."
  pox       | ".FOX. .POX."
  box       | ".FOX. .POX. .BOX."
}

type Move = press(Button) | pause | play_in_another_tab(Stage)
type Moves = List<Move> where it.size <= 12

test "a tile that can be pencilled shows its last word, whatever was viewed, held or replayed" (
  moves: Moves,
) {
  set_time_limit(120s)
  tab = open_silent_game(address: link_to(".FOX. .POX."))
  save_tiles(tab, Stage.pox.patterns, best: Stage.box.patterns)
  for move in moves + [Move.press(:back)] {
    match move {
      :press(button) => {
        target = role(:button, button.label)
        if tab.is_visible(target) { tab.press_in(target, "enter") }
      }
      :pause => wait(1s)
      :play_in_another_tab(stage) => save_tiles(tab, stage.patterns, best: Stage.box.patterns)
    }

    if tab.is_visible("Hint") { expect words(tab).ends_with(reading(tab)) }
  }
}

test "a best tile's replay ends when another tab makes it the one in play" {
  tab = open_silent_game()
  save_tiles(tab, ".FOX. .POX.", best: ".FOX. .POX. .BOX.")
  tab.click("View best tile")
  expect reading(tab) == "FOX"
  save_tiles(tab, ".FOX. .POX. .BOX.", best: ".FOX. .POX. .BOX.")
  expect reading(tab) == "BOX" and tab.is_visible("Hint")
}
