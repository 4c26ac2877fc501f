// The device's date, and whether its tile is the one on the bench.
import locale
import tab
import time { Date }
import ./daily
import ./studio

var date: Date? = none

pub live is_on_bench = @date is some(date) and daily.start_on(date) == studio.puzzle.start

// The date is read at the press, so a tab that's been open overnight gets the new day's tile.
pub fn open() {
  read_date()
  date_now = @date else panic("a device knows its own time zone")
  studio.go_to(daily.puzzle_on(date_now, studio.words))
}

fn read_date() { @date = locale.local_date(Clock.now()) }

// Midnight is on the minute in every zone. One long sleep would miss a change of clock or zone, and
// the time that the device itself was asleep.
task follow_the_clock {
  run while tab.visible

  loop {
    to_next_minute = 1m - Duration.from_ms(Clock.now().ms().floor_mod(1m.ms()))
    read_date()
    await sleep(to_next_minute)
  }
}
