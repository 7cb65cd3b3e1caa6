// The words for weeks, weekdays and months, as they're read and printed.
import time

pub type Week = first | second | third | fourth | last
pub type Weekday = Int where 1 <= it <= 7

const weekday_names: [Str; 7] = [
  "Monday", "Tuesday", "Wednesday", "Thursday", "Friday", "Saturday", "Sunday",
]

pub fn parse_weekday(word: Str) -> Weekday? { Weekday.of(try number_of(word, weekday_names)) }

pub fn parse_month(word: Str) -> time.Month? {
  time.Month.of(try number_of(word, time.month_names))
}

// Counts from 1. The word may be a whole name or its first three letters.
fn number_of(word: Str, names: [Str]) -> Int? {
  index = names.find_where(name => {
    word.equals_no_case_ascii(name) or word.equals_no_case_ascii(name.first_bytes(3))
  })

  index.map(found => found + 1)
}

pub fn short_weekday(weekday: Weekday) -> Text { weekday_names[weekday - 1].first_bytes(3) }
pub fn short_month(month: time.Month) -> Text { time.month_names[month - 1].first_bytes(3) }
