// A day that comes round each year, such as 24 Dec or last Sun Mar. Clock rules and lists of dates
// both name days in this way.
import time
import ./date_names { Week, Weekday, parse_month, parse_weekday, short_month, short_weekday }

const leap_year = 2000
const common_year = 2001

// A date in any year. It may be 29 February.
pub data MonthDay { month: time.Month, day: time.Day }
  where day <= time.days_in_month(leap_year, month)

pub MonthDay is Shown {
  fn text(self) -> Text { "{@day} {short_month(@month)}" }
}

pub fn parse_month_day(text: Str) -> MonthDay? {
  [digits, month] = text.words().list() else return none
  date = try time.Date.of(leap_year, try parse_month(month), try digits.parse_digits(10))
  MonthDay { month: date.month, day: date.day }
}

pub type YearlyDay = fixed(MonthDay) | weekday(Week, Weekday, time.Month)

pub YearlyDay is Shown {
  fn text(self) -> Text {
    match self {
      :fixed(fixed) => "{fixed}"
      :weekday(week, weekday, month) => "{week.name} {short_weekday(weekday)} {short_month(month)}"
    }
  }
}

pub fn parse_yearly_day(text: Str) -> YearlyDay? {
  [week, weekday, month] = text.words().list() else return :fixed(try parse_month_day(text))
  :weekday(
    try Week.from_name(week.lower_ascii()),
    try parse_weekday(weekday),
    try parse_month(month),
  )
}

// A year has at most one such date, since a month has each weekday once in any seven days.
pub spec fn YearlyDay.matches_spec(self, date: time.Date) -> Bool {
  match self {
    :fixed(fixed) => date.month == fixed.month and date.day == fixed.day
    :weekday(week, weekday, month) => date.month == month
      and time.weekday_of(date) == weekday
      and match week {
        :first => date.day <= 7
        :second => 7 < date.day <= 14
        :third => 14 < date.day <= 21
        :fourth => 21 < date.day <= 28
        :last => date.day + 7 > time.month_length(date.year, date.month)
      }
  }
}

pub fn YearlyDay.matches(self, date: time.Date) -> Bool {
  claim result == @matches_spec(date)

  match self {
    :fixed(fixed) => (date.month, date.day) == (fixed.month, fixed.day)
    :weekday(week, weekday, month) =>
      date.month == month and date.weekday() == weekday and is_in_week(date, week)
  }
}

fn is_in_week(date: time.Date, week: Week) -> Bool {
  if week is :last {
    date.day + 7 > time.days_in_month(date.year, date.month)
  } else {
    (date.day - 1) / 7 == Int(week)
  }
}

// Only 29 February isn't.
pub fn YearlyDay.is_in_every_year(self) -> Bool {
  match self {
    :fixed(fixed) => fixed.day <= time.days_in_month(common_year, fixed.month)
    :weekday(_, _, _) => true
  }
}

pub fn YearlyDay.date_in(self, year: time.Year) -> time.Date {
  proved require @is_in_every_year()
  claim never panics
  claim result.year == year and @matches_spec(result)

  match self {
    :fixed(fixed) => time.Date { year, month: fixed.month, day: fixed.day }
    :weekday(week, weekday, month) => {
      earliest = 1 + (weekday - time.Date { year, month, day: 1 }.weekday()).floor_mod(7)
      weeks = if week is :last {
        (time.days_in_month(year, month) - earliest) / 7
      } else {
        Int(week)
      }

      time.Date { year, month, day: earliest + 7 * weeks }
    }
  }
}
