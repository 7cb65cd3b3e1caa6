// Divides a year into local days, each with its schedule.
part proofs/whole_year

import time
import ./dimming { Plan }
import ./lamps { Event, Schedule, are_right, closing_power, wanted_power }
import ./local_time { Instant, LocalClock, Offset, midnight, minutes_per_day }
import ./timeline { Minute, Site, follows_the_clock, is_unbroken, timer_passes }

// The years for which the sun's position has been checked.
pub type Year = Int where 1800 <= it <= 2200, "has to be from 1800 to 2200"

// `offsets` has more than one if the clocks change, and then `minutes` may not be 24 hours.
pub data Day {
  date: time.Date,
  start: Instant,
  minutes: Int,
  offsets: List<Offset>,
  schedule: Schedule,
}

// The day lasts from when the clock first reaches its midnight until it first reaches the next.
spec fn runs_to_midnight(day: Day, clock: LocalClock) -> Bool {
  clock.first_reaches(time.epoch_day(day.date) * 1440, day.start)
    and clock.first_reaches((time.epoch_day(day.date) + 1) * 1440, day.start + day.minutes)
}

// The event is in its day, and has the clock's offset. If it's for dimming, it happens just when
// the clock first reaches its time: on the first pass through a repeated hour, or at a jump.
spec fn is_on_time(event: Event, day: Day, clock: LocalClock) -> Bool {
  day.start <= event.at < day.start + day.minutes
    and event.at + event.offset.minutes == clock.reading_at(event.at)
    and if event.due is some(due) { clock.first_reaches(due, event.at) }
}

pub spec fn lists_its_offsets(day: Day) -> Bool {
  every event in day.schedule.events { day.offsets.has(event.offset) }
}

// The minutes from the start of `first` to the end of `last`, after the one that leads into them.
spec fn minutes_of(minutes: [Minute], first: Day, last: Day) -> [Minute] {
  zero = minutes.first()?.at else 0
  (from, to) = (first.start - 1 - zero, last.start + last.minutes - zero)
  if 0 <= from < to <= minutes.size { minutes[from..to] } else { [] }
}

// The events are right for these minutes, and each minute with any power counts once as lit.
spec fn is_right(
  opening_power: Int,
  events: [Event],
  lit_minutes: Int,
  minutes: [Minute],
  plan: Plan,
) -> Bool {
  opaque
  are_right(opening_power, events, minutes, plan)
    and lit_minutes == minutes[1..].count(minute => wanted_power(minute, plan) > 0)
}

spec fn is_right_alone(day: Day, minutes: [Minute], plan: Plan) -> Bool {
  opaque
  schedule = day.schedule
  own_minutes = minutes_of(minutes, day, day)
  is_right(schedule.opening_power, schedule.events, schedule.lit_minutes, own_minutes, plan)
}

// The days are right when they're read as one list, so no event or lit minute is in two of them or
// in none. Each begins at the power at which the last one ended.
spec fn are_right_together(days: [Day], minutes: [Minute], plan: Plan) -> Bool {
  opaque
  first = days.first() else return false
  events = days.flat_map(day => day.schedule.events)
  lit_minutes = days.sum(day => day.schedule.lit_minutes)
  all_minutes = minutes_of(minutes, first, days[days.size - 1])
  is_right(first.schedule.opening_power, events, lit_minutes, all_minutes, plan)
    and every i in 1..days.size {
      eve = days[i - 1].schedule
      days[i].schedule.opening_power == closing_power(eve.opening_power, eve.events)
    }
}

// A reading is within a day of its instant, so a clock can't jump by two days. Three days of margin
// let the timer see all that the clock has shown of what it jumps over on the first day.
const margin = 3 * minutes_per_day

pub fn year(site: Site, plan: Plan, year: Year) -> List<Day> {
  spec new_year = time.Date { year, month: 1, day: 1 }
  claim every day in result { lists_its_offsets(day) }
  claim result.size == if time.is_leap_year(year) { 366 } else { 365 }
  claim identical(result, days(site, plan, new_year, time.Date { year, month: 12, day: 31 }))

  days(site, plan, time.Date { year, month: 1, day: 1 }, time.Date { year, month: 12, day: 31 })
}

fn days(site: Site, plan: Plan, first: time.Date, last: time.Date) -> List<Day> {
  require first <= last

  // Every date is there once, and no minute is lost or counted twice between one and the next.
  claim result.size == time.epoch_day(last) - time.epoch_day(first) + 1
  claim every i, day in result { time.epoch_day(day.date) == time.epoch_day(first) + i }
  claim every day in result { runs_to_midnight(day, site.clock) }
  claim every i in 1..result.size {
    result[i].start == result[i - 1].start + result[i - 1].minutes
  }

  claim every day in result {
    every event in day.schedule.events { is_on_time(event, day, site.clock) }
  }

  claim every day in result { lists_its_offsets(day) }

  spec around = timeline.minutes(site, midnight(first) - margin, midnight(last) + margin)
  claim every day in result { is_right_alone(day, around, plan) }
  claim are_right_together(result, around, plan)

  minutes = timeline.minutes(site, midnight(first) - margin, midnight(last) + margin)
  proof time.epoch_day_is_monotonic(last, first)
  found = first.through(last).map(date => day_of(date, minutes, plan))
  prove every day in found {
    runs_to_midnight(day, site.clock)
      and every event in day.schedule.events { is_on_time(event, day, site.clock) }
  } by {
    keeps_time(day, minutes, site.clock, plan)
  }

  proof join_days(found, minutes, plan)
  found
}

// A day begins when the timer reaches its midnight, so it begins just once, even if the clock skips
// that time or goes back across it.
fn day_of(date: time.Date, minutes: [Minute], plan: Plan) -> Day {
  proved require is_unbroken(minutes)
  proved require minutes.size > 0 and minutes[0].timer < midnight(date)
  proved require minutes[minutes.size - 1].timer >= midnight(date) + 1440
  claim lists_its_offsets(result)
  claim result.date == date and is_right_alone(result, minutes, plan)
  claim timer_passes(minutes, time.epoch_day(date) * 1440, result.start)
  claim timer_passes(minutes, (time.epoch_day(date) + 1) * 1440, result.start + result.minutes)

  start = minutes.partition_point(minute => minute.timer < midnight(date))
  end = minutes.partition_point(minute => minute.timer < midnight(date) + minutes_per_day)
  with_previous = minutes[start - 1..end]

  var offsets = with_previous.map(minute => minute.offset)
  offsets.dedup()
  Day {
    date,
    start: minutes[start].at,
    minutes: end - start,
    offsets,
    schedule: lamps.schedule(with_previous, plan),
  }
}
