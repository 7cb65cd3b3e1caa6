// Lists the calendar's events as comma-separated values, for a spreadsheet.
import ./calendar { Year }
import ./dimming { Plan, Power }
import ./lamps { Event }
import ./local_time { Instant, LocalClock, date_of, format_time, time_of }
import ./report { skipped_remark }
import ./timeline { Site }

pub fn text(site: Site, plan: Plan, year: Year) -> Text {
  days = calendar.year(site, plan, year)
  var list = "date,time,power,note\n"
  list.add(row(site.clock, days[0].start, days[0].schedule.opening_power, "start"))
  for event in days.flat_map(day => day.schedule.events) {
    list.add(row(site.clock, event.at, event.after, cause(event)))
  }

  list
}

fn cause(event: Event) -> Text {
  if event.due is none { "sun" } else { "dimming{skipped_remark(event)}" }
}

// Times are plain, so one that the clock shows twice needs a remark to name just one instant.
fn row(clock: LocalClock, at: Instant, power: Power, note: Str) -> Text {
  offset = clock.offset_at(at)
  reading = at + offset.minutes
  remark = if clock.is_repeated(at) { " (UTC{offset})" } else { "" }
  "{date_of(reading)},{format_time(time_of(reading))},{power},{note}{remark}\n"
}
