// Today's tile, and the line that says when it's on the bench.
import clock { FakeClock }
import test_tabs { BrowserTab, css, wait }
import time { Date }
import ../daily
import ./player { count, cut_all, open_silent_game, own_tiles, pick_start, reading, save_tiles }

with test_tabs

// It's 00:30 on 1 March 2027 in Tokyo, and still February in UTC.
const tokyo_morning = 1_803_828_600_000

test "today's tile goes by the local date, and midnight changes only the button"
    with Clock = FakeClock { ms: tokyo_morning } {
  set_time_limit(120s)
  tokyo = open_silent_game(zone: "Asia/Tokyo")
  tokyo.click("Today's tile")
  expect tokyo.stored(:local, "chosen") == `".RIM."` and count(tokyo) == "1 of 5 words"
  tokyo.close()

  // Then it's 23:30 on 1 March in New York, and 2 March in UTC.
  wait(37h)
  new_york = open_silent_game(browser: "new york", zone: "America/New_York")
  new_york.click("Today's tile")
  expect new_york.stored(:local, "chosen") == `".RIM."`
  cut_all(new_york, "PRIM.")
  wait(1h)
  expect reading(new_york) == "PRIM" and own_tiles(new_york) == ["·RIM· 2 of 5"]
  new_york.click("Today's tile")
  expect reading(new_york) == "PILL" and count(new_york) == "1 of 7 words"
}

fn says_today(tab: BrowserTab) -> Bool { tab.texts(css("#score p")).has("This is today's tile.") }

// It's 23:30 on 1 March 2027 in New York, and already 2 March in UTC.
const new_york_night = 1_803_961_800_000

test "the page says when the start on the bench is today's, until the local midnight"
    with Clock = FakeClock { ms: new_york_night } {
  set_time_limit(120s)
  tab = open_silent_game(zone: "America/New_York")
  expect reading(tab) == "FOX" and not says_today(tab)
  pick_start(tab, "..RIM")
  expect reading(tab) == "RIM" and not says_today(tab)
  pick_start(tab, ".RIM.")
  expect says_today(tab)

  midnight = Moment.checked_from_ms(new_york_night + 30m.ms()) else panic("that's a moment")
  wait(midnight - Clock.now() - 1s)
  expect says_today(tab)
  wait(2s)
  expect not says_today(tab)
  wait(30m)
  expect reading(tab) == "RIM" and not says_today(tab)
  tab.click("Today's tile")
  expect reading(tab) == "PILL" and says_today(tab)
}

test "tomorrow's start becomes today's at midnight, and still is after a reload"
    with Clock = FakeClock { ms: new_york_night } {
  set_time_limit(120s)
  tab = open_silent_game(zone: "America/New_York")
  tomorrow = Date.parse("2027-03-02") else panic("that's a date")
  tab.store(:local, "chosen", "\"{daily.start_on(tomorrow)}\"")
  expect reading(tab) == "PILL" and not says_today(tab)
  wait(1h)
  expect says_today(tab)
  tab.reload()
  expect says_today(tab)
}

test "a tab that was hidden overnight catches up as soon as it's shown" {
  set_time_limit(120s)
  tab = open_silent_game()
  tab.click("Today's tile")
  expect says_today(tab)
  tab.hide()
  wait(24h + 10s)
  tab.show()
  expect reading(tab) == "RIM" and not says_today(tab)
}

test "saying so leaves room for the rack on a phone, even beside the offer of a best tile" {
  set_time_limit(120s)
  tab = open_silent_game()
  save_tiles(tab, ".RIM.", best: ".RIM. PRIM.")
  tab.click("Today's tile")
  tab.resize(360, 740)
  rack = tab.bounding_box(css(".rack"))
  expect says_today(tab) and rack.y + rack.height <= 740.0
  expect not tab.overflows_horizontally(css("html"))
  tab.click("View best tile")
  expect says_today(tab)
}
