import ./lexicon
import ./puzzles

fn days_from(first: Date, count: Int) -> List<Date> {
  first.through(first.plus_days(count - 1) else panic("that's a date"))
}

fn date_of(text: Str) -> Date { Date.parse(text) else panic("that isn't a date") }

// A new word may raise a start's target, or put a rare word in its chain. Take any start that's
// reported here out of calendar.txt.
test "every day's tile is off the first shelf, has a target of 5 to 9, and needs no rare word" {
  set_time_limit(120s)
  words = Frozen.of(lexicon.built_in())
  var unsuitable = List<Text>()
  for date in days_from(date_of("2027-01-01"), calendar.size) {
    puzzle = puzzle_on(date, words)
    expect puzzle.start == start_on(date)
    if puzzles.shelf_starts.has(puzzle.start)
        or puzzle.target() is not 5..=9
        or puzzle.longest.any(face => words.rare.has(face)) {
      unsuitable.push(puzzle.start)
    }
  }

  expect unsuitable == []
}

test "no start comes twice in any 365 days, even on a device whose date is far out" {
  starts = days_from(date_of(each("1969-01-01", "2027-01-01", "9990-01-01")), 1500).map(start_on)
  for first in 0..=starts.size - 365 { expect Set.of(starts[first..first + 365]).size == 365 }
}
