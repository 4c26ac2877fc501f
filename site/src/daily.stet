// Today's tile. Finding the suitable starts takes seconds, so they're listed, and tested.
import time { Date }
import ./lexicon { Lexicon }
import ./puzzles { Puzzle }

const calendar_text: Str = embed "calendar.txt"
const calendar: List<Text> = calendar_text.words().list().map(start => "{start}")

// The days go round the calendar, one start at a time.
pub fn start_on(date: Date) -> Text { calendar[date.day_number().floor_mod(calendar.size)] }

pub fn puzzle_on(date: Date, take words: Frozen<Lexicon>) -> Puzzle {
  Puzzle.of(start_on(date), words) else panic("the calendar has only starts")
}
