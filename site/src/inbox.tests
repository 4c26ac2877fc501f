import test_tabs { BrowserTab, css, open_tab }
import ./player {
  all_saved, count, link_to, open_silent_game, own_tiles, pick_start, press_all, reading,
}

with test_tabs

const beats = ".CAT. .CATS .EATS FEATS PEATS BEATS"

fn sent(tab: BrowserTab) -> Text { tab.texts(css("#sent p")).join("") }

test "a link leaves my tile as it was, and is forgotten once I choose another start" {
  set_time_limit(120s)
  tab = open_silent_game()
  progress = `{"working":{".CAT.":[".CATS"]},"best":{}}`
  tab.store(:unsent, "progress", progress)
  tab.visit(link_to(beats))
  expect reading(tab) == "CATS" and count(tab) == "2 of 6 words"
  expect sent(tab).starts_with("6 words were sent to you.")
  tab.click("·CAT· 2 of 6")
  tab.reload()
  expect reading(tab) == "CATS" and sent(tab).starts_with("6 words were sent to you.")

  tab.click("OW 1 of 5")
  tab.reload()
  expect reading(tab) == "OW" and sent(tab) == ""
  pick_start(tab, ".CAT.")
  expect reading(tab) == "CATS" and sent(tab) == "" and tab.stored(:unsent, "progress") == progress
}

test "a bad link is refused whole, and an unfinished chain is accepted" {
  set_time_limit(120s)
  tab = open_silent_game()
  press_all(tab, "p enter")
  tab.visit(link_to(".FOX. EPOXY"))
  before = all_saved(tab)
  for (address, fault) in [
    (link_to("HEART"), "has a start that can't be played"),
    (link_to(".CAT. .CATS .EAT."), "has a chain that breaks the rules"),
    ("/#nonsense", "can't be read"),
    ("/#%zz%ff", "can't be read"),
  ] {
    tab.visit(address)
    expect tab.texts(css("#refusal p")) == ["That link {fault}, so it wasn't opened."]
    expect reading(tab) == "POX" and all_saved(tab) == before and tab.address() == "/"
  }

  tab.visit(link_to(".CAT. .CATS"))
  expect reading(tab) == "CAT" and sent(tab).starts_with("2 words were sent to you.")
  expect tab.count(css("#refusal")) == 0 and own_tiles(tab) == []
}

test "a refusal can be dismissed" {
  tab = open_tab("/#nonsense")
  tab.click("Dismiss")
  expect tab.count(css("#refusal")) == 0 and reading(tab) == "FOX"
}

test "tabs share a link's start and its sent tile, and any of them can forget it" {
  set_time_limit(120s)
  first = open_tab(link_to("..AFT"))
  expect reading(first) == "AFT" and sent(first) == ""
  second = open_tab(link_to(".FOX. .POX. .BOX. .BOXY"))
  expect reading(first) == "FOX" and sent(first).starts_with("4 words were sent to you.")
  expect first.is_visible("FOX 1 of 4")
    and first.is_visible("0 of 18 tiles have their longest chain")
  second.visit(link_to(".FOX."))
  expect sent(first).starts_with("4 words were sent to you.")
  first.visit(link_to("..AFT"))
  second.click("FOX 1 of 4")
  expect reading(first) == "FOX" and sent(first) == "" and sent(second) == ""
}
