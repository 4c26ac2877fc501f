// Today's tile. Finding the suitable starts takes seconds, so they're listed, and tested.
import time { Date }
import ./lexicon { Lexicon }
import ./puzzles { Puzzle }

const calendar_text: Str = embed "calendar.txt"
const calendar: List<Text> = calendar_text.words().list().map(start => "{start}")

// The days go round the calendar, one start at a time.
pub fn start_on(date: Date) -> Text { calendar[date.day_number().floor_mod(calendar.size)] }

pub proof fn no_start_comes_twice_in_a_year(earlier: Date, later: Date) {
  require 0 < later.day_number() - earlier.day_number() < 365
  claim start_on(earlier) != start_on(later)

  prove has_no_repeats and calendar.size >= 365

  near_days_differ(calendar, earlier.day_number(), later.day_number())
}

proof fn near_days_differ(starts: [Text], earlier: Int, later: Int) {
  require all_differ(starts) and 0 < later - earlier < starts.size
  claim starts[earlier.floor_mod(starts.size)] != starts[later.floor_mod(starts.size)]
}

// The build tries every pair.
const has_no_repeats: Bool = all_differ(calendar)

fn all_differ(starts: [Text]) -> Bool {
  claim result == every later in 0..starts.size {
    every earlier in 0..later { starts[earlier] != starts[later] }
  }

  for at, start in starts {
    if starts[..at].has(start) { return false }
  }

  true
}

pub fn puzzle_on(date: Date, take words: Frozen<Lexicon>) -> Puzzle {
  Puzzle.from_pattern(start_on(date), words) else panic("the calendar has only starts")
}
