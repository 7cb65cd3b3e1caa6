// Local clock time. Everything is counted in whole minutes, which is what the calendar prints.
import time

pub const minutes_per_day = 1440

// Minutes since the start of 1970 in universal time.
pub type Instant = Int

// A date and time on the local clock, as minutes since it showed the start of 1970. When clocks
// change, a reading may belong to two instants or to none.
pub type Reading = Int

// Minutes since midnight. It includes 24:00, for the end of a day.
pub type TimeOfDay = Int where 0 <= it <= minutes_per_day

// Reads HH:MM or H:MM.
pub fn parse_time(text: Str) -> TimeOfDay? {
  (hours, some(minutes)) = text.cut(':') else return none
  if hours.size > 2 or minutes.size != 2 { return none }
  hour = try hours.parse_digits(10)
  minute = try minutes.parse_digits(10)
  if minute < 60 { TimeOfDay.of(hour * 60 + minute) } else { none }
}

// The number that someone would read from two digits.
spec fn number_shown(tens: u8, ones: u8) -> Int? {
  if '0' <= tens <= '9' and '0' <= ones <= '9' { (tens - '0') * 10 + (ones - '0') } else { none }
}

// The minutes that someone would read from HH:MM.
pub spec fn minutes_shown(text: [u8]) -> Int? {
  if text.size != 5 or text[2] != ':' { return none }
  hour = try number_shown(text[0], text[1])
  minute = try number_shown(text[3], text[4])
  if minute < 60 { hour * 60 + minute } else { none }
}

// The same for +HH:MM or -HH:MM.
pub spec fn offset_shown(text: [u8]) -> Int? {
  if text.size != 6 { return none }
  minutes = try minutes_shown(text[1..])
  match text[0] {
    '+' => minutes
    '-' => -minutes
    else => none
  }
}

pub fn format_time(minutes: TimeOfDay) -> Text {
  claim minutes_shown(result.bytes) == minutes

  "{(minutes / 60).zero_pad(2)}:{(minutes % 60).zero_pad(2)}"
}

pub fn midnight(date: time.Date) -> Reading {
  claim result == time.epoch_day(date) * 1440

  date.day_number() * minutes_per_day
}

pub fn date_of(reading: Reading) -> time.Date {
  claim time.epoch_day(result) * 1440 <= reading < (time.epoch_day(result) + 1) * 1440

  time.Date.from_day_number(reading.floor_div(minutes_per_day))
}

pub fn time_of(reading: Reading) -> TimeOfDay { reading.floor_mod(minutes_per_day) }

// How far the local clock is ahead of universal time.
pub data Offset { minutes: OffsetMinutes }
pub type OffsetMinutes = Int where -minutes_per_day < it < minutes_per_day

pub Offset is Shown {
  fn text(self) -> Text {
    claim offset_shown(result.bytes) == @minutes

    "{if @minutes < 0 { "-" } else { "+" }}{format_time(@minutes.abs())}"
  }
}

pub Offset is FromText {
  misfit = "has to be a sign, hours and minutes, under 24 hours, such as +01:00 or -03:30"

  fn read(text: Str) -> Offset? {
    minutes = if text.strip_prefix("-") is some(behind) {
      -(try parse_time(behind))
    } else {
      try parse_time(text.trim_prefix("+"))
    }

    Offset { minutes: try OffsetMinutes.of(minutes) }
  }
}

// The clock takes this offset at this instant.
pub data Change { at: Instant, offset: Offset }

// `first` is the offset before any of the changes.
pub data LocalClock { first: Offset, changes: List<Change> = [] }
  where every i in 1..changes.size { changes[i - 1].at < changes[i].at }

// The offset that the latest change at or before `at` has left.
spec fn offset_after(first: Offset, changes: [Change], at: Int) -> Offset {
  claim result == first or any change in changes { change.offset == result }
  claim if every change in changes { at < change.at } { result == first }
  claim every i, change in changes {
    if change.at <= at and every later in i + 1..changes.size { at < changes[later].at } {
      result == change.offset
    }
  }

  last = changes.last() else return first
  if last.at <= at { last.offset } else { offset_after(first, changes[..changes.size - 1], at) }
}

// What the clock shows at an instant.
pub spec fn LocalClock.reading_at(self, at: Int) -> Int {
  at + offset_after(@first, @changes, at).minutes
}

// `at` is the first instant ever at which the clock shows `reading` or a later one.
pub spec fn LocalClock.first_reaches(self, reading: Int, at: Int) -> Bool {
  @reading_at(at) >= reading and every earlier: Instant {
    if earlier < at { @reading_at(earlier) < reading }
  }
}

pub fn LocalClock.offset_at(self, at: Instant) -> Offset {
  claim at + result.minutes == @reading_at(at)

  @changes.last_where(change => change.at <= at)?.offset else @first
}

// Whether the clock shows the same reading at another instant, be it earlier or later.
pub fn LocalClock.is_repeated(self, at: Instant) -> Bool {
  claim result == any other: Int { other != at and @reading_at(other) == @reading_at(at) }

  reading = at + @offset_at(at).minutes
  var offsets = @changes.map(change => change.offset)
  offsets.push(@first)

  // The clock never has any other offset, so there's just one instant to try for each of these.
  prove every instant: Int { offsets.has(offset_after(@first, @changes, instant)) }
  offsets.any(offset => {
    other = reading - offset.minutes
    other != at and @offset_at(other) == offset
  })
}
