// Yearly rules for daylight saving, and the clock changes that they lead to.
import time
import ./local_time { Change, LocalClock, Offset, TimeOfDay, minutes_per_day }
import ./yearly_days { YearlyDay, parse_yearly_day }

// When the clocks change each year. `time` is what they show just before they do. A rule for 29
// February would say nothing about most years.
pub type Rule { day: YearlyDay, time: TimeOfDay } where day.is_in_every_year()

pub Rule is Shown {
  fn text(self) -> Text { "{@day} {local_time.format_time(@time)}" }
}

pub Rule is FromText {
  misfit = "has to be a day of every year and a time up to 24:00, with names in full or in three"
    + " letters, such as 'last Sun Mar 02:00' or '21 Mar 24:00'"

  fn read(text: Str) -> Rule? {
    words = text.words().list()
    clock_time = try words.last()
    day = try parse_yearly_day(words[..words.size - 1].join(" "))
    if not day.is_in_every_year() { return none }
    Rule { day, time: try local_time.parse_time(clock_time) }
  }
}

// When a clock with the offset `before` shows the rule's time on the rule's date. The clamp only
// gives it a value for years that no caller passes.
spec fn Rule.instant_in(self, year: Int, before: Offset) -> Int {
  date = @day.date_in(year.clamp(0, 9999))
  time.epoch_day(date) * 1440 + @time - before.minutes
}

fn Rule.change_in(self, year: time.Year, before: Offset, after: Offset) -> Change {
  claim result.at == @instant_in(year, before) and result.offset == after

  Change { at: local_time.midnight(@day.date_in(year)) + @time - before.minutes, offset: after }
}

// The clocks have `offset` from `start` until `end`, which south of the equator is in the next
// year.
pub data DaylightSaving { offset: Offset, start: Rule, end: Rule }

// The same rule for both would otherwise mean daylight saving for all of the year but an hour.
pub data ChangesTooClose {}

// The rules make this change in `year`, or in the year before or after.
spec fn DaylightSaving.makes(self, change: Change, standard: Offset, year: Int) -> Bool {
  any each_year in year - 1..=year + 1 {
    (change.at == @start.instant_in(each_year, standard) and change.offset == @offset)
      or (change.at == @end.instant_in(each_year, @offset) and change.offset == standard)
  }
}

// When the rules change the clocks in `year`, and in the years before and after.
spec fn DaylightSaving.instants(self, standard: Offset, year: Int) -> [Int] {
  [
    @start.instant_in(year - 1, standard),
    @end.instant_in(year - 1, @offset),
    @start.instant_in(year, standard),
    @end.instant_in(year, @offset),
    @start.instant_in(year + 1, standard),
    @end.instant_in(year + 1, @offset),
  ]
}

pub spec fn DaylightSaving.is_too_close(self, standard: Offset, year: Int) -> Bool {
  instants = @instants(standard, year)
  any j in 0..instants.size {
    any i in 0..j { -1440 < instants[j] - instants[i] < 1440 }
  }
}

// The clock makes each change that the rules call for, and no other. Until the first of them, it
// has the other offset.
pub spec fn DaylightSaving.governs(self, clock: LocalClock, standard: Offset, year: Int) -> Bool {
  (every change in clock.changes { @makes(change, standard, year) })
    and (every at in @instants(standard, year) {
      any change in clock.changes { change.at == at }
    })
    and clock.changes is [earliest, ..]
    and clock.first == if earliest.offset == standard { @offset } else { standard }
}

// Returns a clock that's right throughout `year`, and for months on either side, since a change at
// New Year affects both years.
pub fn DaylightSaving.clock(self, standard: Offset, year: time.Year) -> LocalClock {
  require 0 < year < 9999
  claim fails == @is_too_close(standard, year)
  claim if succeeds { @governs(result, standard, year) }

  var changes = List<Change>()
  for each_year in year - 1..=year + 1 {
    changes.push(@start.change_in(each_year, standard, @offset))
    changes.push(@end.change_in(each_year, @offset, standard))
  }

  prove changes.map(change => change.at) == @instants(standard, year)
  prove every change in changes { @makes(change, standard, year) }
  changes.sort_by(change => change.at)
  for i in 1..changes.size {
    if changes[i].at - changes[i - 1].at < minutes_per_day { fail ChangesTooClose {} }
  }

  LocalClock { first: if changes[0].offset == standard { @offset } else { standard }, changes }
}
