// Divides a year into local days, each with its schedule.
import time
import ./dimming { Period }
import ./lamps { Schedule }
import ./local_time { Offset, midnight, minutes_per_day }
import ./timeline { Minute, Site, is_unbroken }

// The years for which the sun's position has been checked.
pub type Year = Int where 1800 <= it <= 2200, "has to be from 1800 to 2200"

// `offsets` has more than one if the clocks change, and then `minutes` may not be 24 hours.
pub data Day { date: time.Date, minutes: Int, offsets: List<Offset>, schedule: Schedule }

pub fn year(site: Site, periods: [Period], year: Year) -> List<Day> {
  days(site, periods, time.Date { year, month: 1, day: 1 }, time.Date { year, month: 12, day: 31 })
}

fn days(site: Site, periods: [Period], first: time.Date, last: time.Date) -> List<Day> {
  require first <= last

  // A reading is within a day of its instant. The second day of margin covers the end of `last`,
  // and lets the timer see the whole of any repeated hour before `first`.
  margin = 2 * minutes_per_day
  minutes = timeline.minutes(site, midnight(first) - margin, midnight(last) + margin)
  first.through(last).map(date => day_of(date, minutes, periods))
}

// A day begins when the timer reaches its midnight, so it begins just once, even if the clock skips
// that time or goes back across it.
fn day_of(date: time.Date, minutes: [Minute], periods: [Period]) -> Day {
  proved require is_unbroken(minutes)

  start = minutes.partition_point(minute => minute.timer < midnight(date))
  end = minutes.partition_point(minute => minute.timer < midnight(date) + minutes_per_day)
  with_previous = minutes[start - 1..end]

  var offsets = with_previous.map(minute => minute.offset)
  offsets.dedup()
  Day { date, minutes: end - start, offsets, schedule: lamps.schedule(with_previous, periods) }
}
