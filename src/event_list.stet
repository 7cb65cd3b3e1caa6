// Lists the calendar's events as comma-separated values, for a spreadsheet.
import time
import ./calendar { Day, Year }
import ./dimming { Plan, Power }
import ./lamps { Event }
import ./local_time {
  Instant, LocalClock, Reading, date_of, format_time, minutes_shown, offset_shown, time_of,
}
import ./output { Output, skipped_remark }
import ./timeline { Site }

type Row { line: Text, reading: Reading }
  claim reading_shown(@line.bytes) == @reading

// The list is only safe to sort or merge if it has no warnings.
pub fn of(site: Site, plan: Plan, year: Year) -> Output {
  all_rows = rows(site.clock, calendar.year(site, plan, year))
  var text = "date,time,power,note\n"
  for each in all_rows { text.add("{each.line}\n") }
  Output { text, warnings: dates_out_of_order(all_rows).map(date => warning_of(date)) }
}

fn warning_of(date: time.Date) -> Text {
  "lamps: warning: a time on {date} repeats or goes back, so keep every row in the order listed"
}

// The dates of the rows that aren't later than the row before, each once and as they first come up.
fn dates_out_of_order(list: [Row]) -> List<time.Date> {
  claim every date: time.Date {
    result.has(date) == any i in 1..list.size {
      list[i].reading <= list[i - 1].reading and date_of(list[i].reading) == date
    }
  }

  claim every date in result { result.count(each => each == date) == 1 }

  // There's no warning just when sorting would move no row, and merging would drop none.
  claim result.is_empty() == every later, row in list {
    every earlier in list[..later] { earlier.reading < row.reading }
  }

  var dates = List<time.Date>()
  for i in 1..list.size {
    if list[i].reading <= list[i - 1].reading { dates.push_unique(date_of(list[i].reading)) }
  }

  dates
}

// The date and time that someone would read from the first two columns.
spec fn reading_shown(line: [u8]) -> Int? {
  if line.size < 16 { return none }
  time.epoch_day(try time.parsed_date(line[..10])) * 1440 + (try minutes_shown(line[11..16]))
}

// The offset that someone would read from a last remark such as (UTC+01:00).
spec fn offset_remarked(line: [u8]) -> Int? {
  if line.size < 11 { return none }
  remark = line[line.size - 11..]
  if remark[..4] == "(UTC".bytes and remark[10] == ')' { offset_shown(remark[4..10]) } else { none }
}

// At this instant the clock shows the row's date and time, and has any offset that the row gives.
spec fn could_mean(line: [u8], clock: LocalClock, at: Int) -> Bool {
  reading_shown(line) == clock.reading_at(at)
    and if offset_remarked(line) is some(offset) { clock.reading_at(at) == at + offset }
}

// The row names this instant and no other, and gives this power.
spec fn tells(line: [u8], clock: LocalClock, at: Int, power: Power) -> Bool {
  opaque
  could_mean(line, clock, at)
    and (every other: Int {
      if could_mean(line, clock, other) { other == at }
    })
    and line[16..].starts_with(",{power},".bytes)
}

fn rows(clock: LocalClock, days: [Day]) -> List<Row> {
  require days.size > 0

  // After the start come the calendar's events, each once and in its order, and no others.
  spec listed = days.flat_map(day => day.schedule.events)
  claim result.size == 1 + listed.size
  claim tells(result[0].line.bytes, clock, days[0].start, days[0].schedule.opening_power)
  claim every i, event in listed {
    tells(result[i + 1].line.bytes, clock, event.at, event.after)
  }

  var list: List<Row> = [row(clock, days[0].start, days[0].schedule.opening_power, "start")]
  for event in days.flat_map(day => day.schedule.events) {
    list.push(row(clock, event.at, event.after, cause(event)))
  }

  list
}

fn cause(event: Event) -> Text {
  if event.due is none { "sun" } else { "dimming{skipped_remark(event)}" }
}

// Times are plain, so one that the clock shows twice needs a remark to name just one instant.
fn row(clock: LocalClock, at: Instant, power: Power, note: Str) -> Row {
  proved require not note.bytes.has('U')  // So it can't be taken for a remark with an offset.
  claim tells(result.line.bytes, clock, at, power)

  offset = clock.offset_at(at)
  reading = at + offset.minutes
  remark = if clock.is_repeated(at) { " (UTC{offset})" } else { "" }
  line = "{date_of(reading)},{format_time(time_of(reading))},{power},{note}{remark}"
  Row { line, reading }
}
