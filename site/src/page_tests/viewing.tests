// Viewing a best tile or a sent one, and coming back to the tile in play.
import test_tabs { BrowserTab, becomes_true, css, role, wait }
import ./player {
  advice, all_saved, count, cut_all, link_to, open_game, open_silent_game, point_at, press_all,
  reading, save_tiles, saved_text, surface_at, watch, words,
}

with test_tabs

test "a best tile can be replayed, held and saved after a fresh start, and then POX comes back" {
  set_time_limit(120s)
  tab = open_silent_game()
  cut_all(tab, ".POX. .BOX. .BOXY")
  expect not tab.is_visible("View best tile")
  tab.click("Start a fresh tile")
  cut_all(tab, ".POX.")
  tab.reload()
  before = all_saved(tab)

  tab.click("View best tile")
  expect tab.texts(css("#score > *"))
    == ["4 of 4 words", "The longest chain from FOX has 4.", "Your best tile"]
  expect advice(tab).starts_with("This is your best tile from FOX.")
  expect watch(tab) == "FOX POX BOX BOXY"
  tab.click("Replay")
  expect reading(tab) == "FOX"
  tab.click("BOX")
  wait(3s)
  expect reading(tab) == "BOX"
  tab.click("Save picture")
  expect becomes_true(10s, () => tab.downloads().size == 1)
  expect tab.downloads()[0].name == "fox-to-boxy.png"

  tab.focus(css("#tile"))
  press_all(tab, "b o x enter")
  tab.click("Back to the tile in play")
  expect reading(tab) == "POX" and count(tab) == "2 of 4 words"
  expect tab.is_disabled("Rub out") and all_saved(tab) == before
}

test "nothing is pencilled, cut or scrapped while viewing, even if a new word can follow the best" {
  best = each(".FOX. .POX. .BOX. .BOXY", ".FOX. .POX. .BOX.")
  tab = open_silent_game()
  save_tiles(tab, ".FOX. .POX.", best: best)
  before = saved_text(tab)
  press_all(tab, "b o x")
  tab.click("View best tile")
  press_all(tab, "enter b o x y enter")
  for _ in 0..2 { tab.click(css("#tile")) }
  expect words(tab) == best.replace(".", "")
  expect tab.is_enabled("Replay") and tab.is_disabled("Start a fresh tile")
  expect not tab.is_visible("Hint") and not tab.is_visible("Try again")
  expect tab.count(css(".rack")) == 0

  tab.click("Back to the tile in play")
  expect words(tab) == "FOX POX" and saved_text(tab) == before
  expect tab.is_visible("Hint") and tab.count(css(".rack")) == 1
}

test "a drag that began before the viewing pencils nothing" {
  tab = open_silent_game()
  save_tiles(tab, ".FOX. .POX.", best: player.longest_fox)
  point_at(tab, (330.0, 310.0))
  tab.pointer_down()
  tab.press_in("View best tile", "enter")
  point_at(tab, (386.0, 402.0))
  tab.pointer_up()
  tab.click("Back to the tile in play")
  expect tab.is_disabled("Rub out")
}

test "the best tile is offered beside a shorter one that's finished, and only for its own start" {
  set_time_limit(120s)
  tab = open_silent_game()
  save_tiles(tab, ".FOX. .POX.", best: player.longest_fox)
  cut_all(tab, "EPOXY")
  tab.click("View best tile")
  expect words(tab) == "FOX POX BOX BOXY"
  tab.click("AFT 1 of 5")
  expect words(tab) == "AFT" and tab.is_visible("Hint") and not tab.is_visible("View best tile")
  tab.click("FOX 4 of 4")
  expect words(tab) == "FOX POX EPOXY" and tab.is_visible("View best tile")
}

test "another tab plays on during a viewing, which ends if its tile becomes the best" {
  set_time_limit(120s)
  (viewer, other) = (open_silent_game(), open_game())
  save_tiles(viewer, ".FOX. .POX.", best: player.longest_fox)
  viewer.click("View best tile")
  cut_all(other, ".BOX.")
  expect words(viewer) == "FOX POX BOX BOXY" and viewer.is_visible("Your best tile")
  viewer.click("Back to the tile in play")
  expect words(viewer) == "FOX POX BOX"

  viewer.click("View best tile")
  cut_all(other, ".BOXY")
  expect not viewer.is_visible("Your best tile")
  other.click("Start a fresh tile")
  expect words(viewer) == "FOX"
}

// The sent tile and the one in play both have CAT and then these words.
fn hold_sent_twin_and_go_back(patterns: Str) -> BrowserTab {
  tab = open_game()
  tab.visit(link_to(".CAT. {patterns}"))
  cut_all(tab, ".BATH")
  tab.click("Try again")
  cut_all(tab, patterns)
  tab.click("View sent tile")
  tab.click("CAT")
  expect reading(tab) == "CAT"
  tab.click("Back to the tile in play")
  tab
}

test "the tile in play has its last word and its leaves, after a sent one like it was held" {
  set_time_limit(120s)
  tab = hold_sent_twin_and_go_back(".CATS")
  veins = [(159.0, 485.0), (293.0, 473.0), (428.0, 485.0)]
  expect reading(tab) == "CATS"
  expect veins.map(vein => surface_at(tab, vein)) == [:clay, :clay, :slip]
}

test "pencil goes on the last word, after a sent tile with the same words was held" {
  set_time_limit(120s)
  tab = hold_sent_twin_and_go_back(".CATS .EATS")
  press_all(tab, "f e a t s")
  top_of_first_f = (132.0, 218.0)
  bar_of_e = (302.0, 310.0)
  expect reading(tab) == "EATS" and tab.is_enabled("Cut FEATS")
  expect surface_at(tab, top_of_first_f) == :pencil and surface_at(tab, bar_of_e) == :clay
}

table Button | label: Str {
  view_best  | "View best tile"
  view_sent  | "View sent tile"
  replay     | "Replay"
  hold_fox   | "FOX"
  hold_pox   | "POX"
  try_again  | "Try again from POX"
  back       | "Back to the tile in play"
}

// What the tile in play may have. The best tile is the last of these.
table Stage | patterns: Str {
  fox       | ".FOX."
  pox       | ".FOX. .POX."
  box       | ".FOX. .POX. .BOX."
}

type Move = press(Button) | pause | play_in_another_tab(Stage)
type Moves = List<Move> where it.size <= 12

test "a tile that can be pencilled shows its last word, whatever was viewed, held or replayed" (
  moves: Moves,
) {
  set_time_limit(120s)
  tab = open_silent_game(address: link_to(".FOX. .POX."))
  save_tiles(tab, Stage.pox.patterns, best: Stage.box.patterns)
  for move in moves + [Move.press(:back)] {
    match move {
      :press(button) => {
        target = role(:button, button.label)
        if tab.is_visible(target) { tab.press_in(target, "enter") }
      }
      :pause => wait(1s)
      :play_in_another_tab(stage) => save_tiles(tab, stage.patterns, best: Stage.box.patterns)
    }

    if tab.is_visible("Hint") { expect words(tab).ends_with(reading(tab)) }
  }
}

test "a best tile's replay ends when another tab makes it the one in play" {
  tab = open_silent_game()
  save_tiles(tab, ".FOX. .POX.", best: ".FOX. .POX. .BOX.")
  tab.click("View best tile")
  expect reading(tab) == "FOX"
  save_tiles(tab, ".FOX. .POX. .BOX.", best: ".FOX. .POX. .BOX.")
  expect reading(tab) == "BOX" and tab.is_visible("Hint")
}
