// Yearly rules for daylight saving, and the clock changes that they lead to.
import time
import ./date_names { Week, Weekday, parse_month, parse_weekday, weekday_names }
import ./local_time { Change, LocalClock, Offset, TimeOfDay, minutes_per_day }

pub type DayOfMonth = fixed(time.Day) | weekday(Week, Weekday)

// When the clocks change each year. `time` is what they show just before they do.
pub type Rule { day: DayOfMonth, month: time.Month, time: TimeOfDay }
  where if day is :fixed(number) { number <= shortest_month(month) }

// A rule for 29 February would say nothing about most years.
const common_year = 2001

fn shortest_month(month: time.Month) -> Int { time.days_in_month(common_year, month) }

pub Rule is Shown {
  fn text(self) -> Text {
    day = match @day {
      :fixed(number) => "{number}"
      :weekday(week, weekday) => "{week.name} {weekday_names[weekday - 1]}"
    }

    "{day} {time.month_names[@month - 1]} {local_time.format_time(@time)}"
  }
}

pub Rule is FromText {
  misfit = "has to be a day of every year and a time up to 24:00, with names in full or in three"
    + " letters, such as 'last Sun Mar 02:00' or '21 Mar 24:00'"

  fn read(text: Str) -> Rule? {
    lower = text.lower_ascii()
    words = lower.words().list()
    [.., month_name, clock_time] = words else return none
    month = parse_month(month_name)
    day = parse_day(words[..words.size - 2], try month)
    Rule { day: try day, month: try month, time: try local_time.parse_time(clock_time) }
  }
}

fn parse_day(words: [Str], month: time.Month) -> DayOfMonth? {
  match words {
    [digits] => {
      date = try time.Date.of(common_year, month, try digits.parse_digits(10))
      :fixed(date.day)
    }
    [week, weekday] => :weekday(try Week.from_name(week), try parse_weekday(weekday))
    else => none
  }
}

// Each year has one such date, since a month has each weekday once in any seven days.
spec fn Rule.falls_on(self, date: time.Date) -> Bool {
  date.month == @month and match @day {
    :fixed(number) => date.day == number
    :weekday(week, weekday) => time.weekday_of(date) == weekday and match week {
      :first => date.day <= 7
      :second => 7 < date.day <= 14
      :third => 14 < date.day <= 21
      :fourth => 21 < date.day <= 28
      :last => date.day + 7 > time.month_length(date.year, date.month)
    }
  }
}

fn Rule.date_in(self, year: time.Year) -> time.Date {
  claim never panics
  claim result.year == year and @falls_on(result)

  first = time.Date { year, month: @month, day: 1 }
  day = match @day {
    :fixed(number) => number
    :weekday(week, weekday) => {
      earliest = 1 + (weekday - first.weekday()).floor_mod(7)
      weeks = if week is :last {
        (time.days_in_month(year, @month) - earliest) / 7
      } else {
        Int(week)
      }

      earliest + 7 * weeks
    }
  }

  time.Date { year, month: @month, day }
}

// When a clock with the offset `before` shows the rule's time on the rule's date. The clamp only
// gives it a value for years that no caller passes.
spec fn Rule.instant_in(self, year: Int, before: Offset) -> Int {
  date = @date_in(year.clamp(0, 9999))
  time.epoch_day(date) * 1440 + @time - before.minutes
}

fn Rule.change_in(self, year: time.Year, before: Offset, after: Offset) -> Change {
  claim result.at == @instant_in(year, before) and result.offset == after

  Change { at: local_time.midnight(@date_in(year)) + @time - before.minutes, offset: after }
}

// The clocks have `offset` from `start` until `end`, which south of the equator is in the next
// year.
pub data DaylightSaving { offset: Offset, start: Rule, end: Rule }

// The same rule for both would otherwise mean daylight saving for all of the year but an hour.
pub data ChangesTooClose {}

// The rules make this change in `year`, or in the year before or after.
spec fn DaylightSaving.makes(self, change: Change, standard: Offset, year: Int) -> Bool {
  any each_year in year - 1..=year + 1 {
    (change.at == @start.instant_in(each_year, standard) and change.offset == @offset)
      or (change.at == @end.instant_in(each_year, @offset) and change.offset == standard)
  }
}

// When the rules change the clocks in `year`, and in the years before and after.
spec fn DaylightSaving.instants(self, standard: Offset, year: Int) -> [Int] {
  [
    @start.instant_in(year - 1, standard),
    @end.instant_in(year - 1, @offset),
    @start.instant_in(year, standard),
    @end.instant_in(year, @offset),
    @start.instant_in(year + 1, standard),
    @end.instant_in(year + 1, @offset),
  ]
}

pub spec fn DaylightSaving.is_too_close(self, standard: Offset, year: Int) -> Bool {
  instants = @instants(standard, year)
  any j in 0..instants.size {
    any i in 0..j { -1440 < instants[j] - instants[i] < 1440 }
  }
}

// The clock makes each change that the rules call for, and no other. Until the first of them, it
// has the other offset.
pub spec fn DaylightSaving.governs(self, clock: LocalClock, standard: Offset, year: Int) -> Bool {
  (every change in clock.changes { @makes(change, standard, year) })
    and (every at in @instants(standard, year) {
      any change in clock.changes { change.at == at }
    })
    and clock.changes is [earliest, ..]
    and clock.first == if earliest.offset == standard { @offset } else { standard }
}

// Returns a clock that's right throughout `year`, and for months on either side, since a change at
// New Year affects both years.
pub fn DaylightSaving.clock(self, standard: Offset, year: time.Year) -> LocalClock {
  require 0 < year < 9999
  claim fails == @is_too_close(standard, year)
  claim if succeeds { @governs(result, standard, year) }

  var changes = List<Change>()
  for each_year in year - 1..=year + 1 {
    changes.push(@start.change_in(each_year, standard, @offset))
    changes.push(@end.change_in(each_year, @offset, standard))
  }

  prove changes.map(change => change.at) == @instants(standard, year)
  prove every change in changes { @makes(change, standard, year) }
  changes.sort_by(change => change.at)
  for i in 1..changes.size {
    if changes[i].at - changes[i - 1].at < minutes_per_day { fail ChangesTooClose {} }
  }

  LocalClock { first: if changes[0].offset == standard { @offset } else { standard }, changes }
}
