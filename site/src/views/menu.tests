import clock { FakeClock }
import test_tabs { wait }
import ../page_tests/player { count, cut_all, open_silent_game, own_tiles, reading }

with test_tabs

// It's 00:30 on 1 March 2027 in Tokyo, and still February in UTC.
const tokyo_morning = 1_803_828_600_000

test "today's tile goes by the local date, and midnight changes only the button"
    with Clock = FakeClock { ms: tokyo_morning } {
  set_time_limit(120s)
  tokyo = open_silent_game(zone: "Asia/Tokyo")
  tokyo.click("Today's tile")
  expect tokyo.stored(:local, "chosen") == `".RIM."` and count(tokyo) == "1 of 5 words"
  tokyo.close()

  // Then it's 23:30 on 1 March in New York, and 2 March in UTC.
  wait(37h)
  new_york = open_silent_game(browser: "new york", zone: "America/New_York")
  new_york.click("Today's tile")
  expect new_york.stored(:local, "chosen") == `".RIM."`
  cut_all(new_york, "PRIM.")
  wait(1h)
  expect reading(new_york) == "PRIM" and own_tiles(new_york) == ["·RIM· 2 of 5"]
  new_york.click("Today's tile")
  expect reading(new_york) == "PILL" and count(new_york) == "1 of 7 words"
}
