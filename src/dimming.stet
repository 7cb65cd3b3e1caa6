// Dimming periods, and the power that they allow at each reading of the local clock.
import ./clauses { Clauses, parse_clauses }
import ./date_lists { Dates, allowed_dates }
import ./lazy_night { LazyNight }
import ./local_time { Reading, TimeOfDay, format_time, minutes_per_day, parse_time }
import ./nights { night_of_spec }

// A percentage of full power. At 0 the lamps are off.
pub type Power = Int where 0 <= it <= 100
pub const full_power = 100

// From `start` until just before `end`, which is on the next day if it's the earlier time, during
// the nights that `clauses` choose. Equal times are ruled out because they could mean either all
// day or never.
pub data Period { start: TimeOfDay, end: TimeOfDay, power: Power, clauses: Clauses = Clauses {} }
  where start != end and start < minutes_per_day

pub Period is Shown {
  fn text(self) -> Text {
    "{format_time(@start)}-{format_time(@end)}={@power}%{@clauses}"
  }
}

pub Period is FromText {
  misfit = "has to be a start before 24:00, a different end up to 24:00 and a whole percentage"
    + " from 0 to 100, such as 23:00-05:00=50. It may be followed by 'on WEEKDAYS', 'in DATES'"
    + " and 'except DATES', each at most once and in that order. WEEKDAYS are days and ranges such"
    + " as Fri or Sun-Thu, and DATES are "
    + allowed_dates

  fn read(text: Str) -> Period? {
    daily = try text.words().first()
    rest = try text.strip_prefix(daily)
    (times, some(percent)) = daily.cut('=') else return none
    (first, some(second)) = times.cut('-') else return none
    start = try parse_time(first)
    end = try parse_time(second)
    power = try Power.of(try percent.trim_suffix("%").parse_digits(10))
    if start == end or start == minutes_per_day { return none }
    clauses = if rest.is_empty() { Clauses {} } else { try parse_clauses(rest) }
    Period { start, end, power, clauses }
  }
}

// The period that begins on `day` is one unbroken run of readings, even if it passes midnight.
spec fn is_in_run(period: Period, day: Int, reading: Int) -> Bool {
  last_day = if period.end < period.start { day + 1 } else { day }
  day * 1440 + period.start <= reading < last_day * 1440 + period.end
}

pub fn Period.covers(self, reading: Reading) -> Bool {
  claim result == any day: Int { is_in_run(self, day, reading) }

  time = local_time.time_of(reading)
  is_covered = if @start < @end { @start <= time < @end } else { @start <= time or time < @end }

  spec today = reading.floor_div(1440)
  prove if is_covered {
    is_in_run(self, if time < @start { today - 1 } else { today }, reading)
  }

  is_covered
}

// All that the engineer has asked for in the way of dimming. No period is in force during a night
// that any of the `undimmed` lists matches.
pub data Plan { periods: List<Period> = [], undimmed: List<Dates> = [] }

pub fn Plan.has_clauses(self) -> Bool { @periods.any(period => not period.clauses.is_empty()) }

spec fn Plan.exempts(self, reading: Int) -> Bool {
  any dates in @undimmed { dates.matches_spec(night_of_spec(reading)) }
}

spec fn is_in_force(period: Period, plan: Plan, reading: Int) -> Bool {
  today = reading.floor_div(1440)
  (is_in_run(period, today, reading) or is_in_run(period, today - 1, reading))
    and period.clauses.matches_spec(night_of_spec(reading))
    and not plan.exempts(reading)
}

spec fn lowest_in_force(periods: [Period], plan: Plan, reading: Int) -> Power {
  claim every period in periods {
    if is_in_force(period, plan, reading) { result <= period.power }
  }

  claim result == 100 or any period in periods {
    is_in_force(period, plan, reading) and result == period.power
  }

  last = periods.last() else return 100
  others = lowest_in_force(periods[..periods.size - 1], plan, reading)
  if is_in_force(last, plan, reading) { min(others, last.power) } else { others }
}

pub spec fn planned_power(plan: Plan, reading: Int) -> Power {
  opaque

  // Whatever the periods say, an undimmed night is at full power.
  claim if plan.exempts(reading) { result == 100 }

  lowest_in_force(plan.periods, plan, reading)
}

// The power changes only at noon or where a period starts or ends, so the end of a week, a season
// or a year never splits a night at midnight.
pub proof fn changes_only_at_noon_or_a_given_time(plan: Plan, reading: Int) {
  spec time = reading.floor_mod(1440)

  require time != 720
  require every period in plan.periods { period.start != time and period.end % 1440 != time }

  claim planned_power(plan, reading - 1) == planned_power(plan, reading)
}

// An undimmed night has full power. On any other, the lowest power wins among the periods in force,
// so their order doesn't matter.
pub fn allowed_power(plan: Plan, reading: Reading) -> Power {
  claim result == planned_power(plan, reading)

  var night = LazyNight.around(reading)
  if night.is_in_any(plan.undimmed) { return full_power }

  var lowest: Power = full_power
  for i, period in plan.periods {
    invariant night.date_spec() == night_of_spec(reading)
    invariant lowest == lowest_in_force(plan.periods[..i], plan, reading)

    if period.covers(reading) and night.is_chosen_by(period.clauses) {
      lowest = min(lowest, period.power)
    }
  }

  lowest
}
