// `check` runs the program for a town, and compares each minute of the printed calendar with the
// model. The list for a spreadsheet is then compared with that calendar.
import time
import tzdata
import zone { Zone }
import ./commands { output_of, successful_run, warning }
import ./model { Dim, Town, expected_powers, first_reached, minute_of, next_day }
import ./printed { Listed, read_events, read_power, word }

fn moment_of(minute: Int) -> Moment { Moment.from_seconds(minute * 60) }
fn offset_in(clocks: Zone, minute: Int) -> Text { clocks.format("%:z", moment_of(minute)) }
fn hours(minutes: Int) -> Text { "{minutes / 60}h{(minutes % 60).zero_pad(2)}m" }

fn expected_words(before: Int, after: Int) -> Text {
  if after == 0 { return "off" }
  if before == 0 { return "on at {after}%" }
  if after > before { "up to {after}%" } else { "down to {after}%" }
}

// A time is only called skipped if the clocks jump over it then, and a period starts or ends at it.
fn check_action(town: Town, clocks: Zone, event: Listed, before: Int) {
  (words, note) = event.action.cut_text(" (for the skipped ")
  expect words == expected_words(before, read_power(words))

  skipped = (note else return).trim_suffix(")")
  expect town.periods.any(period => period.first == skipped or period.last == skipped)
  expect clocks.format("%H:%M", moment_of(event.at)) != skipped
  date = clocks.to_local(moment_of(event.at)).date
  expect first_reached(clocks, date, skipped) == event.at
}

// `lit` is how many of the day's minutes have any power.
fn check_columns(row: Str, clocks: Zone, start: Int, end: Int, lit: Int) {
  offset = offset_in(clocks, start - 1)
  expect word(row, 1) == clocks.format("%a", moment_of(start))
  expect word(row, 2) == if offset_in(clocks, end - 1) == offset { offset } else { "changes" }
  expect word(row, 3) == hours(lit)
  expect row.contains("on all day") == (lit == end - start)
  expect row.contains("off all day") == (lit == 0)
}

fn check_calendar(town: Town, calendar: Str) {
  clocks = tzdata.load(town.zone) else panic("that's a zone")
  new_year = time.Date { year: town.year, month: 1, day: 1 }
  dates = new_year.through(time.Date { year: town.year, month: 12, day: 31 })
  start = minute_of(clocks.start_of_day(new_year)) - 1
  end = minute_of(clocks.start_of_day(next_day(dates[dates.size - 1])))
  expected = expected_powers(town, clocks, start, end)

  rows = calendar.lines().filter(line => line.starts_with("{town.year}-"))
  expect rows.map(row => "{word(row, 0)}") == dates.map(date => "{date}")

  var power = expected[0], monthly = [0; 12]
  for index, date in dates {
    row = rows[index]
    expect read_power(word(row, 4)) == power

    events = read_events(row)
    day_start = minute_of(clocks.start_of_day(date))
    day_end = minute_of(clocks.start_of_day(next_day(date)))
    var obeyed = 0, lit = 0
    for at in day_start..day_end {
      while events.get(obeyed) is some(event) and event.at == at {
        new_power = read_power(event.action)
        expect new_power != power  // An event that's listed twice would change nothing.
        expect event.offset == offset_in(clocks, at)
        check_action(town, clocks, event, power)
        power = new_power
        obeyed += 1
      }

      expect (at, power) == (at, expected[at - start])
      if power > 0 { lit += 1 }
    }

    expect obeyed == events.size
    check_columns(row, clocks, day_start, day_end, lit)
    monthly[date.month - 1] += lit
  }

  for index, name in time.month_names {
    own_rows = rows.filter(row => row.starts_with("{town.year}-{(index + 1).zero_pad(2)}"))
    expect calendar.contains(
      "\n\n{name} {town.year}\nDate            Offset      Lit  Begins  Events\n"
        + "{own_rows.join("\n")}\nLit in {name}: {hours(monthly[index])}\n"
    )
  }

  expect calendar.ends_with("\nLit in {town.year}: {hours(monthly.sum())}\n")
}

fn expected_row(clocks: Zone, at: Int, power: Int, note: Str) -> Text {
  is_repeated = clocks.to_moment(clocks.to_local(moment_of(at))) is :ambiguous(_, _)
  remark = if is_repeated { " (UTC{offset_in(clocks, at)})" } else { "" }
  "{clocks.format("%Y-%m-%d,%H:%M", moment_of(at))},{power},{note}{remark}"
}

// The list has just the calendar's events. The calendar doesn't say which of them are the sun's, so
// those are the ones in a minute when the lamps would switch even with no dimming.
fn check_list(town: Town, calendar: Str, list: Str) {
  clocks = tzdata.load(town.zone) else panic("that's a zone")
  start = minute_of(clocks.start_of_day(time.Date { year: town.year, month: 1, day: 1 }))
  end = minute_of(clocks.start_of_day(time.Date { year: town.year + 1, month: 1, day: 1 }))
  undimmed = expected_powers(Town { ..town, periods: [] }, clocks, start - 1, end)

  rows = calendar.lines().filter(line => line.starts_with("{town.year}-"))
  var expected: List<Text> = ["date,time,power,note"]
  expected.push(expected_row(clocks, start, read_power(word(rows[0], 4)), "start"))
  for event in rows.flat_map(row => read_events(row)) {
    is_sun = undimmed[event.at - start] != undimmed[event.at - start + 1]
    remark = if event.action.cut('(') is (_, some(words)) { " ({words}" } else { "" }
    note = "{if is_sun { "sun" } else { "dimming" }}{remark}"
    expected.push(expected_row(clocks, event.at, read_power(event.action), note))
  }

  expect list == expected.join("\n") + "\n"
}

// Goes by nothing but the printed list, and compares its dates and times as text.
pub fn check_warnings(list: Str, warnings: Str) {
  stamps = list.lines()[1..].map(row => "{row[..16]}")
  expect warnings.is_empty() == (stamps == Set.of(stamps).keys().sorted())

  var dates = Set<Text>()
  for i in 1..stamps.size {
    if stamps[i] <= stamps[i - 1] { dates.add(stamps[i][..10]) }
  }

  expect warnings == dates.map(date => warning(date)).join("")
}

fn dim_argument(period: Dim) -> Text {
  clauses = period.clauses.map(((kind, list)) => " {kind} {list}").join("")
  " --dim '{period.first}-{period.last}={period.power}{clauses}'"
}

pub fn check(town: Town) {
  arguments = "--year {town.year} --latitude {town.latitude} --longitude {town.longitude}"
    + " --on {town.on} --off {town.off} {town.clock}"
    + town.periods.map(period => dim_argument(period)).join("")
    + town.undimmed.map(list => " --undimmed '{list}'").join("")
  calendar = output_of(arguments)
  check_calendar(town, calendar)

  listed = successful_run("{arguments} --csv")
  check_list(town, calendar, listed.stdout)
  check_warnings(listed.stdout, listed.stderr)
}
