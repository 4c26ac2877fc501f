// The shelf of 18, and "Your tiles".
import test_tabs { css, wait }
import ../lexicon
import ../progress { Progress }
import ./player {
  count, cut_all, open_game, open_silent_game, own_tiles, pick_start, press_all, reading,
  save_progress, surface_at,
}

with test_tabs

test "each tile keeps its own scratches, and the chosen one is remembered" {
  set_time_limit(120s)
  tab = open_game()
  cut_all(tab, ".POX.")
  tab.press("b")
  tab.click("AFT 1 of 5")
  expect reading(tab) == "AFT" and tab.is_disabled("Rub out")
  cut_all(tab, "..APT ..ART")
  tab.reload()
  expect reading(tab) == "ART"
  expect tab.texts(css("#shelf li"))[..3] == ["FOX 2 of 4", "AFT 3 of 5", "OW 1 of 5"]
  tab.click("FOX 2 of 4")
  expect reading(tab) == "POX"
}

test "a tile's picture on the shelf has its scratches" {
  tab = open_game()
  thumbnail = "#shelf li:first-child canvas"
  expect surface_at(tab, player.bowl_of_p, canvas: thumbnail) == :slip
  cut_all(tab, ".POX.")
  expect surface_at(tab, player.bowl_of_p, canvas: thumbnail) == :clay
}

test "the shelf keeps the best finished tile through a worse try" {
  tab = open_game()
  cut_all(tab, "EPOXY")
  expect tab.is_visible("0 of 18 tiles have their longest chain")
  for attempt in [".POX. .BOX. .BOXY", "PROXY"] {
    tab.click("Start a fresh tile")
    cut_all(tab, attempt)
    expect tab.is_visible("FOX 4 of 4") and tab.is_visible("1 of 18 tiles have their longest chain")
  }
}

test "a start of my own joins my shelf at its first cut, and doesn't count among the 18" {
  set_time_limit(120s)
  tab = open_silent_game()
  pick_start(tab, ".CAT.")
  expect own_tiles(tab) == []
  cut_all(tab, ".CATS")
  expect own_tiles(tab) == ["·CAT· 2 of 6"]
  cut_all(tab, ".EATS FEATS PEATS BEATS")
  tab.reload()
  expect reading(tab) == "BEATS" and count(tab) == "6 of 6 words" and tab.is_visible("Replay")
  expect surface_at(tab, player.eye_of_bird) == :clay
  expect own_tiles(tab) == ["·CAT· 6 of 6"]
  expect tab.is_visible("0 of 18 tiles have their longest chain")
  tab.click("Next tile")
  expect reading(tab) == "FOX"
}

test "what isn't a start in storage stays off my shelf" {
  tab = open_silent_game()
  tab.store(:unsent, "progress", `{"working":{"?":[],"HEART":[],".cat.":[],".fox.":[],"..CAT":[]}}`)
  expect own_tiles(tab) == ["··CAT 1 of 5"]
}

test "with 200 tiles of my own, few are drawn at once, and the oldest can still be reached" {
  set_time_limit(120s)
  faces = lexicon.built_in().faces
  var progress = Progress {}
  for face in faces {
    if progress.own_starts().size == 200 { break }
    progress.working[face.pattern()] = [
      (faces.first_where(it => it.follows(face)) else continue).pattern(),
    ]
  }

  tab = open_silent_game()
  save_progress(tab, progress)
  tab.reload()
  press_all(tab, "p enter")
  expect reading(tab) == "POX" and tab.count(css("#own-shelf canvas")) <= 60
  expect own_tiles(tab)[0].starts_with(progress.own_starts()[0].replace(".", "·"))
  tab.scroll_by(css("h1"), 0.0, 20000.0)
  wait(1s)
  expect own_tiles(tab).last() == "A···· 2 of 7"
}
