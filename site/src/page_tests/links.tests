// Sharing a link, opening one, and the tile that it sends.
import test_tabs { BrowserTab, css, wait }
import ./player {
  advice, all_saved, count, cut_all, link_to, open_game, open_silent_game, own_tiles, pick_start,
  press_all, reading, rows, save_tiles, saved_text, share, surface_at, watch,
}

with test_tabs

const beats = ".CAT. .CATS .EATS FEATS PEATS BEATS"

fn sent(tab: BrowserTab) -> Text { tab.texts(css("#sent p")).join("") }

test "Share says whether its link sends just the start, or the words too" {
  set_time_limit(120s)
  (patterns, sentence, ending) = each(
    (
      "",
      "This link sends just the start. Share a finished tile to send its words too.",
      "/#1-2e464f582e",
    ),
    (
      "EPOXY",
      "This link sends this tile's 2 words. They stay hidden until your friend has finished a "
        + "tile from the same start.",
      "/#2-2e464f582e45504f5859",
    ),
  )
  tab = open_silent_game()
  cut_all(tab, patterns)
  tab.click("Share")
  expect tab.is_visible(sentence) and tab.value("Link").ends_with(ending)
}

test "a link has the chain only if the tile that's showing is finished, or is the best" {
  set_time_limit(120s)
  tab = open_silent_game()
  cut_all(tab, ".POX.")
  expect share(tab) == link_to(".FOX.")
  cut_all(tab, ".BOXY")
  tab.click("POX")
  expect share(tab) == link_to(".FOX. .POX. .BOXY")
  tab.click("Try again")
  expect share(tab) == link_to(".FOX.")
  cut_all(tab, "EPOXY")
  expect share(tab) == link_to(".FOX. EPOXY")
  tab.click("View best tile")
  expect share(tab) == link_to(".FOX. .POX. .BOXY")
}

test "a best tile that a new word can follow is still shared whole" {
  tab = open_silent_game()
  save_tiles(tab, ".FOX. .POX.", best: ".FOX. .POX.")
  expect share(tab) == link_to(".FOX. .POX.")
}

test "a friend sees the words that were sent only after finishing a tile, and they never count" {
  set_time_limit(180s)
  sender = open_silent_game()
  save_tiles(sender, beats)
  sender.click("·CAT· 6 of 6")
  address = share(sender)
  sender.close()

  tab = open_silent_game(address: address, browser: "friend")
  expect reading(tab) == "CAT" and count(tab) == "1 of 6 words" and own_tiles(tab) == []
  expect sent(tab) == "6 words were sent to you. Finish your own tile to see them."
  expect not tab.is_visible("View sent tile")
  for word in ["CATS", "EATS", "BEATS"] {
    expect not (tab.screen() + address).upper_ascii().contains(word)
  }

  press_all(tab, "b a t h enter")
  expect tab.is_visible("View sent tile")
  tab.reload()
  before = all_saved(tab)
  tab.click("View sent tile")
  expect watch(tab) == "CAT CATS EATS FEATS PEATS BEATS"
  expect tab.is_visible("Sent to you") and not tab.is_visible("Your best tile")
  expect advice(tab).starts_with("This tile was sent to you.") and count(tab) == "6 of 6 words"
  expect surface_at(tab, player.eye_of_bird) == :clay
  expect own_tiles(tab) == ["·CAT· 2 of 6"]
  expect surface_at(tab, player.eye_of_bird, canvas: "#own-shelf canvas") == :slip
  expect share(tab) == address

  tab.click("Back to the tile in play")
  expect reading(tab) == "BATH" and all_saved(tab) == before
}

test "an unfinished sent tile is unfired and can't be worked, and a new link ends the viewing" {
  set_time_limit(120s)
  tab = open_silent_game()
  save_tiles(tab, ".FOX. .FOXY", best: ".FOX. EPOXY")
  before = saved_text(tab)
  tab.visit(link_to(".FOX. .POX."))
  tab.click("View best tile")
  tab.click("View sent tile")
  press_all(tab, "b o x y enter")
  wait(5s)
  expect rows(tab) == ["FOX", "POX"] and tab.is_disabled("Start a fresh tile")
  expect surface_at(tab, player.blade_of_leaf) == :slip and tab.count(css(".rack")) == 0
  expect share(tab) == link_to(".FOX.") and saved_text(tab) == before

  _ = open_game(address: link_to(".FOX. .BOX. .BOXY"))
  expect reading(tab) == "FOXY" and tab.is_visible("View sent tile") and tab.is_disabled("Rub out")
}

test "a link leaves my tile as it was, and is forgotten once I choose another start" {
  set_time_limit(120s)
  tab = open_silent_game()
  save_tiles(tab, ".CAT. .CATS")
  before = saved_text(tab)
  tab.visit(link_to(beats))
  expect reading(tab) == "CATS" and count(tab) == "2 of 6 words"
  expect sent(tab).starts_with("6 words were sent to you.")
  tab.click("·CAT· 2 of 6")
  tab.reload()
  expect reading(tab) == "CATS" and sent(tab).starts_with("6 words were sent to you.")

  tab.click("OW 1 of 5")
  tab.reload()
  expect reading(tab) == "OW" and sent(tab) == ""
  pick_start(tab, ".CAT.")
  expect reading(tab) == "CATS" and sent(tab) == "" and saved_text(tab) == before
}

test "a bad link is refused whole, and an unfinished chain is accepted" {
  set_time_limit(120s)
  tab = open_silent_game()
  press_all(tab, "p enter")
  tab.visit(link_to(".FOX. EPOXY"))
  before = all_saved(tab)
  for (address, fault) in [
    (link_to("HEART"), "has a start that can't be played"),
    (link_to(".CAT. .CATS .EAT."), "has a chain that breaks the rules"),
    ("/#nonsense", "can't be read"),
    ("/#%zz%ff", "can't be read"),
  ] {
    tab.visit(address)
    expect tab.texts(css("#refusal p")) == ["That link {fault}, so it wasn't opened."]
    expect reading(tab) == "POX" and all_saved(tab) == before and tab.address() == "/"
  }

  tab.visit(link_to(".CAT. .CATS"))
  expect reading(tab) == "CAT" and sent(tab).starts_with("2 words were sent to you.")
  expect tab.count(css("#refusal")) == 0 and own_tiles(tab) == []
}

test "a refusal can be dismissed" {
  tab = open_game(address: "/#nonsense")
  tab.click("Dismiss")
  expect tab.count(css("#refusal")) == 0 and reading(tab) == "FOX"
}

test "tabs share a link's start and its sent tile, and any of them can forget it" {
  set_time_limit(120s)
  first = open_game(address: link_to("..AFT"))
  expect reading(first) == "AFT" and sent(first) == ""
  second = open_game(address: link_to(".FOX. .POX. .BOX. .BOXY"))
  expect reading(first) == "FOX" and sent(first).starts_with("4 words were sent to you.")
  expect first.is_visible("FOX 1 of 4")
    and first.is_visible("0 of 18 tiles have their longest chain")
  second.visit(link_to(".FOX."))
  expect sent(first).starts_with("4 words were sent to you.")
  first.visit(link_to("..AFT"))
  second.click("FOX 1 of 4")
  expect reading(first) == "FOX" and sent(first) == "" and sent(second) == ""
}

test "a link that's opened from far down the page brings its answer into view, on a phone too" {
  (address, answer) = each(("/#nonsense", "#refusal"), (link_to(beats), "#sent"))
  tab = open_game()
  tab.resize(360, 740)
  tab.focus("IF 1 of 11")
  expect tab.bounding_box(css("#tile")).y < 0.0
  tab.visit(address)
  wait(1s)
  expect 0.0 <= tab.bounding_box(css(answer)).y < 200.0
  expect not tab.overflows_horizontally(css("html"))
}
