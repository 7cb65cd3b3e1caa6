// DATES: nights that are named by their dates, as in 24 Dec,1 Oct-31 Mar,last Sat Aug.
import time
import ./night_lists { Item, NightList, is_in_range }
import ./yearly_days { MonthDay, YearlyDay, parse_month_day, parse_yearly_day }

pub type Dates = NightList<DateItem>

// A range with equal ends chooses the same night as `one`, but the heading repeats it as given.
pub type DateItem = one(YearlyDay) | range(MonthDay, MonthDay)

pub DateItem is Shown {
  fn text(self) -> Text {
    match self {
      :one(only) => "{only}"
      :range(first, last) => "{first}-{last}"
    }
  }
}

// For the message of any option that takes dates.
pub const allowed_dates = "real dates such as '24 Dec' or '29 Feb', ranges of those such as"
  + " '1 Oct-31 Mar', or days such as 'last Sat Aug' (first to fourth or last, and not in a range)."
  + " Lists are separated by commas, with no empty item, and names are in full or in three letters"

pub DateItem is FromText {
  misfit = "has to be " + allowed_dates

  fn read(text: Str) -> DateItem? {
    (first, some(last)) = text.cut('-') else return :one(try parse_yearly_day(text))
    :range(try parse_month_day(first), try parse_month_day(last))
  }
}

// A date as the number YYYYMMDD, whether or not its year has it.
spec fn numbered(year: Int, month: Int, day: Int) -> Int { year * 10_000 + month * 100 + day }

// The range that begins in `year` is one unbroken run of nights, even if it passes New Year.
spec fn is_in_season(first: MonthDay, last: MonthDay, year: Int, night: time.Date) -> Bool {
  start = numbered(year, first.month, first.day)
  last_year = if numbered(year, last.month, last.day) < start { year + 1 } else { year }
  start <= numbered(night.year, night.month, night.day) <= numbered(last_year, last.month, last.day)
}

pub DateItem is Item {
  spec fn matches_spec(self, night: time.Date) -> Bool {
    match self {
      :one(only) => only.matches_spec(night)
      :range(first, last) => is_in_season(first, last, night.year, night)
        or is_in_season(first, last, night.year - 1, night)
    }
  }

  // Comparing months and days needs no special case for a year that has no 29 February.
  fn matches(self, night: time.Date) -> Bool {
    match self {
      :one(only) => only.matches(night)
      :range(first, last) =>
        is_in_range((night.month, night.day), (first.month, first.day), (last.month, last.day))
    }
  }
}
