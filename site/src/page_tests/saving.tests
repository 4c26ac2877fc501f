// Saved tiles, and sharing them between tabs. The scripts in test/ cover crashes.
import test_tabs { BrowserTab, css }
import ./player { all_saved, cut_all, open_game, open_silent_game, press_all, reading, saved_text }

with test_tabs

test "reloading doesn't take a scratch back" {
  tab = open_game()
  cut_all(tab, ".POX.")
  tab.reload()
  expect reading(tab) == "POX"
}

test "two tabs cut the same tile, and a sketch for a word that has gone is dropped" {
  set_time_limit(120s)
  (first, second) = (open_game(), open_game())
  press_all(second, "f o x y")
  cut_all(first, ".POX.")
  expect reading(second) == "POX" and second.is_disabled("Rub out")
  cut_all(second, ".BOX.")
  expect reading(first) == "BOX"
}

test "the game goes on when storage is unreadable or full" {
  tab = open_game()
  tab.store(each(:unsent, :local), "progress", "not JSON")
  tab.reload()
  tab.set_storage_full(true)
  cut_all(tab, ".POX. .BOX.")
  expect reading(tab) == "BOX"
}

test "tiles that were saved on an earlier visit are still read, and outlast the next save" {
  tab = open_game()
  tab.store(
    each(:unsent, :local),
    "progress",
    `{"working":{".FOX.":[".POX."]},"best":{".FOX.":[".FOXY",".BOXY"]}}`,
  )
  tab.reload()
  expect reading(tab) == "POX" and tab.is_visible("FOX 3 of 4")
  cut_all(tab, ".BOX.")
  tab.reload()
  expect reading(tab) == "BOX" and tab.is_visible("FOX 3 of 4")
}

const unreadable_tiles = "Your saved tiles couldn't be read, so the shelf starts afresh."

fn says_unreadable(tab: BrowserTab) -> Bool { tab.is_visible(unreadable_tiles) }

fn warnings(tab: BrowserTab) -> List<Text> { tab.texts(css(".alert p")) }

test "the page says that saved tiles couldn't be read, until the next are saved" {
  set_time_limit(120s)
  tab = open_game()
  expect not says_unreadable(tab)
  cut_all(tab, ".POX.")
  whole = saved_text(tab) else panic("POX was saved")
  damaged = whole[..whole.size - 5]
  tab.store(:unsent, "progress", damaged, is_heard: false)
  tab.reload()
  expect says_unreadable(tab) and tab.is_visible("FOX 1 of 4")

  cut_all(tab, ".POX.")
  expect not says_unreadable(tab)
  tab.reload()
  expect not says_unreadable(tab) and reading(tab) == "POX"
  expect all_saved(tab).any(((_, text)) => text == damaged)
}

// What an area may hold. A text that's `misshapen` is JSON, but isn't a record of tiles.
table Saved | text: Str?                        | is_readable: Bool {
  nothing   | none                              | true
  whole     | `{"working":{".FOX.":[".FOXY"]}}` | true
  cut_short | `{"working":{".FOX.":[".FO`       | false
  empty     | ""                                | false
  misshapen | `{"working":[".FOXY"]}`           | false
}

test "it says so exactly when the latest saved text can't be read, and never loses that text" {
  set_time_limit(120s)
  (earlier, current) = (each(Saved.nothing, :whole, :cut_short), each(Saved.all))
  tab = open_silent_game()
  tab.store(:local, "progress", earlier.text)
  tab.store(:unsent, "progress", current.text)
  tab.reload()
  latest = if current == :nothing { earlier } else { current }
  expect says_unreadable(tab) == not latest.is_readable

  tab.click("AFT 1 of 5")
  expect says_unreadable(tab) == not latest.is_readable
  cut_all(tab, "..APT")
  expect not says_unreadable(tab)
  if not latest.is_readable {
    expect all_saved(tab).any(((_, text)) => text == latest.text)
  }
}

test "that message is near the top, outlasts a save that fails, and can be dismissed" {
  set_time_limit(120s)
  tab = open_silent_game()
  tab.store(:unsent, "progress", "not JSON")
  tab.resize(360, 740)
  tab.set_storage_full(true)
  cut_all(tab, ".POX.")
  expect says_unreadable(tab) and not tab.overflows_horizontally(css("html"))
  expect tab.bounding_box(css(".alert")).y < tab.bounding_box(css("#score")).y

  tab.click(css(".alert button"))
  expect not says_unreadable(tab) and saved_text(tab) == "not JSON"
}

test "that message comes before a refused link's, and only it comes back after a reload" {
  set_time_limit(120s)
  tab = open_silent_game()
  tab.store(:unsent, "progress", "not JSON")
  tab.reload()
  tab.visit("/#nonsense")
  expect warnings(tab) == [unreadable_tiles, "That link can't be read, so it wasn't opened."]
  tab.click(css("#refusal button"))
  expect warnings(tab) == [unreadable_tiles]
  tab.click("Dismiss")
  expect warnings(tab) == []
  tab.reload()
  expect warnings(tab) == [unreadable_tiles]
}

test "an earlier version's tiles stand in for ones that can't be read, and the message shows" {
  tab = open_silent_game()
  tab.store(:local, "progress", `{"working":{".FOX.":[".FOXY"]},"best":{}}`)
  tab.store(:unsent, "progress", "not JSON")
  tab.reload()
  expect reading(tab) == "FOXY" and says_unreadable(tab)
}
