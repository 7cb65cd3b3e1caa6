// Nights, and the lists that choose among them. A night is known by the date on which it begins.
import time
import ./date_names { Weekday, parse_weekday, short_weekday }
import ./local_time { Reading, date_of }
import ./yearly_days { MonthDay, YearlyDay, parse_month_day, parse_yearly_day }

const noon = 12 * 60

// A night runs from 12:00 on its date until 12:00 the next day. The clamp only gives this a value
// outside the years 0 to 9999, which no calendar reaches.
pub spec fn night_at(reading: Int) -> time.Date {
  time.Date.from_day_number((reading - 720).floor_div(1440).clamp(-719_528, 2_932_896))
}

pub fn night_of(reading: Reading) -> time.Date {
  claim result == night_at(reading)
  claim time.epoch_day(result) * 1440 + 720 <= reading < (time.epoch_day(result) + 1) * 1440 + 720

  date_of(reading - noon)
}

// A range with equal ends chooses the same night as `one`, but the heading repeats it as given.
pub type DateItem = one(YearlyDay) | range(MonthDay, MonthDay)

pub DateItem is Shown {
  fn text(self) -> Text {
    match self {
      :one(only) => "{only}"
      :range(first, last) => "{first}-{last}"
    }
  }
}

fn parse_date_item(text: Str) -> DateItem? {
  if text.cut('-') is (first, some(last)) {
    :range(try parse_month_day(first), try parse_month_day(last))
  } else {
    :one(try parse_yearly_day(text))
  }
}

// A date as the number YYYYMMDD, whether or not its year has it.
spec fn numbered(year: Int, month: Int, day: Int) -> Int { year * 10_000 + month * 100 + day }

// The range that begins in `year` is one unbroken run of nights, even if it passes New Year.
spec fn is_in_season(first: MonthDay, last: MonthDay, year: Int, night: time.Date) -> Bool {
  start = numbered(year, first.month, first.day)
  last_year = if numbered(year, last.month, last.day) < start { year + 1 } else { year }
  start <= numbered(night.year, night.month, night.day) <= numbered(last_year, last.month, last.day)
}

spec fn DateItem.names(self, night: time.Date) -> Bool {
  match self {
    :one(only) => only.matches_spec(night)
    :range(first, last) => is_in_season(first, last, night.year, night)
      or is_in_season(first, last, night.year - 1, night)
  }
}

// Comparing months and days needs no special case for a year that has no 29 February.
fn DateItem.matches(self, night: time.Date) -> Bool {
  claim result == @names(night)

  match self {
    :one(only) => only.matches(night)
    :range(first, last) => {
      day = (night.month, night.day)
      start = (first.month, first.day)
      end = (last.month, last.day)
      if start <= end { start <= day <= end } else { start <= day or day <= end }
    }
  }
}

pub data Dates { items: List<DateItem> } where items.size > 0

pub Dates is Shown {
  fn text(self) -> Text { @items.map(item => "{item}").join(",") }
}

// For the message of any option that takes dates.
pub const allowed_dates = "real dates such as '24 Dec' or '29 Feb', ranges of those such as"
  + " '1 Oct-31 Mar', or days such as 'last Sat Aug' (first to fourth or last, and not in a range)."
  + " Lists are separated by commas, with no empty item, and names are in full or in three letters"

pub Dates is FromText {
  misfit = "has to be " + allowed_dates

  fn read(text: Str) -> Dates? {
    var items = List<DateItem>()
    for item in text.split(',') { items.push(try parse_date_item(item)) }
    Dates { items }
  }
}

pub spec fn Dates.include(self, night: time.Date) -> Bool {
  any item in @items { item.names(night) }
}

pub fn Dates.has(self, night: time.Date) -> Bool {
  claim result == @include(night)

  @items.any(item => item.matches(night))
}

pub type WeekdayItem = one(Weekday) | range(Weekday, Weekday)

pub WeekdayItem is Shown {
  fn text(self) -> Text {
    match self {
      :one(only) => short_weekday(only)
      :range(first, last) => "{short_weekday(first)}-{short_weekday(last)}"
    }
  }
}

fn parse_weekday_item(text: Str) -> WeekdayItem? {
  if text.cut('-') is (first, some(last)) {
    :range(try parse_weekday(first.trim()), try parse_weekday(last.trim()))
  } else {
    :one(try parse_weekday(text.trim()))
  }
}

// Counting on from a range's first day, the night's comes no later than its last.
spec fn WeekdayItem.names(self, night: time.Date) -> Bool {
  day = time.weekday_of(night)
  match self {
    :one(only) => day == only
    :range(first, last) => (day - first).floor_mod(7) <= (last - first).floor_mod(7)
  }
}

fn WeekdayItem.matches(self, night: time.Date) -> Bool {
  claim result == @names(night)

  day = night.weekday()
  match self {
    :one(only) => day == only
    :range(first, last) => if first <= last {
      first <= day <= last
    } else {
      first <= day or day <= last
    }
  }
}

pub data Weekdays { items: List<WeekdayItem> } where items.size > 0

pub Weekdays is Shown {
  fn text(self) -> Text { @items.map(item => "{item}").join(",") }
}

fn parse_weekdays(text: Str) -> Weekdays? {
  var items = List<WeekdayItem>()
  for item in text.split(',') { items.push(try parse_weekday_item(item)) }
  Weekdays { items }
}

spec fn Weekdays.include(self, night: time.Date) -> Bool {
  any item in @items { item.names(night) }
}

fn Weekdays.has(self, night: time.Date) -> Bool {
  claim result == @include(night)

  @items.any(item => item.matches(night))
}

// A period's `on`, `in` and `except`. With none of them, it's for every night.
pub data Clauses { on: Weekdays? = none, during: Dates? = none, except: Dates? = none }

// Each clause has a space before it, to follow a period.
pub Clauses is Shown {
  fn text(self) -> Text {
    var text = ""
    if @on is some(weekdays) { text.add(" on {weekdays}") }
    if @during is some(dates) { text.add(" in {dates}") }
    if @except is some(dates) { text.add(" except {dates}") }
    text
  }
}

// Reads one clause or more. One that's repeated or out of order ends up in another's list, which is
// then refused.
pub fn parse_clauses(text: Str) -> Clauses? {
  spaced = " {text.lower_ascii().words().list().join(" ")}"
  (before_except, except) = spaced.cut_text(" except ")
  (before_in, during) = before_except.cut_text(" in ")
  (before_on, on) = before_in.cut_text(" on ")
  if not before_on.is_empty() { return none }

  var clauses = Clauses {}
  if on is some(list) { clauses.on = try parse_weekdays(list) }
  if during is some(list) { clauses.during = try Dates.read(list) }
  if except is some(list) { clauses.except = try Dates.read(list) }
  clauses
}

pub fn Clauses.is_empty(self) -> Bool { @on is none and @during is none and @except is none }

// The night matches `on` and `in`, where they're given, and doesn't match `except`.
pub spec fn Clauses.are_met(self, night: time.Date) -> Bool {
  (if @on is some(weekdays) { weekdays.include(night) })
    and (if @during is some(dates) { dates.include(night) })
    and if @except is some(excepted) { not excepted.include(night) }
}

pub fn Clauses.choose(self, night: time.Date) -> Bool {
  claim result == @are_met(night)

  if @on is some(weekdays) and not weekdays.has(night) { return false }
  if @during is some(dates) and not dates.has(night) { return false }
  not (@except is some(excepted) and excepted.has(night))
}
