// WEEKDAYS: nights that are named by their weekdays, as in Fri,Sun-Tue.
import time
import ./date_names { Weekday, parse_weekday, short_weekday }
import ./night_lists { Item, NightList, is_in_range }

pub type Weekdays = NightList<WeekdayItem>
pub type WeekdayItem = one(Weekday) | range(Weekday, Weekday)

pub WeekdayItem is Shown {
  fn text(self) -> Text {
    match self {
      :one(only) => short_weekday(only)
      :range(first, last) => "{short_weekday(first)}-{short_weekday(last)}"
    }
  }
}

pub WeekdayItem is FromText {
  fn read(text: Str) -> WeekdayItem? {
    (first, some(last)) = text.cut('-') else return :one(try parse_weekday(text.trim()))
    :range(try parse_weekday(first.trim()), try parse_weekday(last.trim()))
  }
}

pub WeekdayItem is Item {
  // Counting on from a range's first day, the night's comes no later than its last.
  spec fn matches_spec(self, night: time.Date) -> Bool {
    day = time.weekday_of(night)
    match self {
      :one(only) => day == only
      :range(first, last) => (day - first).floor_mod(7) <= (last - first).floor_mod(7)
    }
  }

  fn matches(self, night: time.Date) -> Bool {
    match self {
      :one(only) => night.weekday() == only
      :range(first, last) => is_in_range(night.weekday(), first, last)
    }
  }
}
