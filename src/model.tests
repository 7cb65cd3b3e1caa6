// Reads a printed calendar as an engineer would, and compares each minute of the year with a plain
// model. The model takes its clock from the tz database, and shares only `sun.elevation` with the
// program. The list for a spreadsheet is then compared with that calendar.
import time
import tzdata
import zone { LocalTime, Zone }
import server/scenarios
import ./commands { output_of, successful_run, warning }
import ./sun

// Each clause has its word and its list.
data Dim { first: Text, last: Text, power: Int, clauses: List<(Text, Text)> }

fn Dim.new(first: Str, last: Str, power: Int, clauses: List<(Text, Text)> = []) -> Dim {
  Dim { first, last, power, clauses }
}

fn Dim.argument(self) -> Text {
  " --dim '{@first}-{@last}={@power}{@clauses.map(((kind, list)) => " {kind} {list}").join("")}'"
}

data Town {
  zone: Text,
  year: time.Year,
  latitude: sun.Latitude,
  longitude: sun.Longitude,
  on: F64,
  off: F64,
  // The arguments that describe `zone`.
  clock: Text,
  periods: List<Dim>,
  undimmed: List<Text> = [],
}

fn minute_of(moment: Moment) -> Int { moment.seconds().floor_div(60) }
fn next_day(date: time.Date) -> time.Date { date.plus_days(1) else panic("that's a date") }

// A repeated time counts the first time, and a skipped one counts at the jump.
fn first_reached(clocks: Zone, date: time.Date, clock_time: Str) -> Int {
  wall = LocalTime { date, time: time.TimeOfDay.parse(clock_time) else panic("that's a time") }
  minute_of(match clocks.to_moment(wall) {
    :unique(moment) | :ambiguous(moment, _) => moment
    :skipped(earlier, _) => clocks.next_change(earlier) else panic("the clocks jump")
  })
}

fn label(pattern: Str, date: time.Date) -> Text { zone.format(pattern, date.start_of_day()) }

// Walks round a leap year from `first` to `last`, which are both weekdays or both dates.
fn labels_between(first: Str, last: Str) -> List<Text> {
  leap_year =
    time.Date { year: 2024, month: 1, day: 1 }.through(time.Date { year: 2024, month: 12, day: 31 })
  cycle = leap_year.map(date => label(if first.size == 3 { "%a" } else { "%-d %b" }, date))
  start = cycle.find(first) else panic("that's in the cycle")
  var labels = List<Text>()
  while not labels.has(last) { labels.push(cycle[(start + labels.size) % cycle.size]) }
  labels
}

// Writes out the ranges of a list that's spelled as in the heading.
fn written_out(list: Str) -> Set<Text> {
  var labels = Set<Text>()
  for item in list.split(',') {
    if item.cut('-') is (first, some(last)) {
      labels.extend(labels_between(first, last))
    } else {
      labels.add(item)
    }
  }

  labels
}

fn is_named(night: time.Date, labels: Set<Text>) -> Bool {
  alike =
    night.with_day(1).through(night.with_day(31)).filter(date => date.weekday() == night.weekday())
  weeks = [("first", 0), ("second", 1), ("third", 2), ("fourth", 3), ("last", alike.size - 1)]
  labels.has(label("%a", night))
    or labels.has(label("%-d %b", night))
    or weeks.any(
      ((week, index)) => alike[index] == night and labels.has("{week} {label("%a %b", night)}")
    )
}

// Returns the power for each minute from `start` until `end`.
fn expected_powers(town: Town, clocks: Zone, start: Int, end: Int) -> List<Int> {
  place = sun.Place { latitude: town.latitude, longitude: town.longitude }
  var powers = List<Int>(), is_lit = false, before: F64 = 0.0

  // Half a year is long enough for the sun to leave twilight, even at a pole.
  for at in start - 183 * 1440..end {
    now = sun.elevation(place, Moment.from_seconds(at * 60 + 30))
    if now < town.on <= before or now < min(town.on, town.off) { is_lit = true }
    if before < town.off <= now or now >= max(town.on, town.off) { is_lit = false }
    if at >= start {
      powers.push(if is_lit { 100 } else { 0 })
    }

    before = now
  }

  eve = time.Date { year: town.year - 1, month: 12, day: 31 }
  undimmed = town.undimmed.map(list => written_out(list))
  nights = eve.through(time.Date { ..eve, year: town.year })
    .filter(night => not undimmed.any(labels => is_named(night, labels)))
  for Dim { first, last, power, clauses } in town.periods {
    tests = clauses.map(((kind, list)) => (written_out(list), kind != "except"))
    for night in nights {
      if tests.any(((labels, is_wanted)) => is_named(night, labels) != is_wanted) { continue }
      from = max(first_reached(clocks, night, "12:00"), start)
      to = min(first_reached(clocks, next_day(night), "12:00"), end)
      day_before = night.plus_days(-1) else panic("that's a date")
      for date in day_before.through(next_day(night)) {
        begins = first_reached(clocks, date, first)
        ends = first_reached(clocks, if last < first { next_day(date) } else { date }, last)
        for at in max(begins, from)..min(ends, to) {
          powers[at - start] = min(powers[at - start], power)
        }
      }
    }
  }

  powers
}

fn word(text: Str, index: Int) -> Str { text.words().get(index) else panic("a word is missing") }
fn hours(minutes: Int) -> Text { "{minutes / 60}h{(minutes % 60).zero_pad(2)}m" }

// Returns the number before a percent sign, or 0 for "off".
fn read_power(text: Str) -> Int {
  percent = text.words().first_where(each => each.ends_with("%")) else return 0
  percent.trim_suffix("%").to_int() else panic("that's a number")
}

// `offset` is the one that the time is read with, and `action` is the words after the time.
data Listed { at: Int, offset: Text, action: Text }

// Reads the events from nothing but the row's text.
fn read_events(row: Str) -> List<Listed> {
  var events = List<Listed>()
  for event in row[41..].split_text(", ") {
    if event.ends_with("all day") { continue }
    has_date = word(event, 0).size == 10
    stamp = if has_date {
      "{word(event, 0)}T{word(event, 1)}"
    } else {
      "{word(row, 0)}T{word(event, 0)}"
    }

    offset = if stamp.size > 16 { stamp[16..] } else { word(row, 2) }
    at = time.parse("{stamp[..16]}:00{offset}") else panic("an ambiguous time: {event}")
    action = event.words().list()[if has_date { 2 } else { 1 }..].join(" ")
    events.push(Listed { at: minute_of(at), offset, action })
  }

  events
}

fn moment_of(minute: Int) -> Moment { Moment.from_seconds(minute * 60) }
fn offset_in(clocks: Zone, minute: Int) -> Text { clocks.format("%:z", moment_of(minute)) }

fn expected_words(before: Int, after: Int) -> Text {
  if after == 0 { return "off" }
  if before == 0 { return "on at {after}%" }
  if after > before { "up to {after}%" } else { "down to {after}%" }
}

// A time is only called skipped if the clocks jump over it then, and a period starts or ends at it.
fn check_action(town: Town, clocks: Zone, event: Listed, before: Int) {
  (words, note) = event.action.cut_text(" (for the skipped ")
  expect words == expected_words(before, read_power(words))

  skipped = (note else return).trim_suffix(")")
  expect town.periods.any(period => period.first == skipped or period.last == skipped)
  expect clocks.format("%H:%M", moment_of(event.at)) != skipped
  date = clocks.to_local(moment_of(event.at)).date
  expect first_reached(clocks, date, skipped) == event.at
}

// `lit` is how many of the day's minutes have any power.
fn check_columns(row: Str, clocks: Zone, start: Int, end: Int, lit: Int) {
  offset = offset_in(clocks, start - 1)
  expect word(row, 1) == clocks.format("%a", moment_of(start))
  expect word(row, 2) == if offset_in(clocks, end - 1) == offset { offset } else { "changes" }
  expect word(row, 3) == hours(lit)
  expect row.contains("on all day") == (lit == end - start)
  expect row.contains("off all day") == (lit == 0)
}

fn check_calendar(town: Town, calendar: Str) {
  clocks = tzdata.load(town.zone) else panic("that's a zone")
  new_year = time.Date { year: town.year, month: 1, day: 1 }
  dates = new_year.through(time.Date { year: town.year, month: 12, day: 31 })
  start = minute_of(clocks.start_of_day(new_year)) - 1
  end = minute_of(clocks.start_of_day(next_day(dates[dates.size - 1])))
  expected = expected_powers(town, clocks, start, end)

  rows = calendar.lines().filter(line => line.starts_with("{town.year}-"))
  expect rows.map(row => "{word(row, 0)}") == dates.map(date => "{date}")

  var power = expected[0], monthly = [0; 12]
  for index, date in dates {
    row = rows[index]
    expect read_power(word(row, 4)) == power

    events = read_events(row)
    day_start = minute_of(clocks.start_of_day(date))
    day_end = minute_of(clocks.start_of_day(next_day(date)))
    var obeyed = 0, lit = 0
    for at in day_start..day_end {
      while events.get(obeyed) is some(event) and event.at == at {
        new_power = read_power(event.action)
        expect new_power != power  // An event that's listed twice would change nothing.
        expect event.offset == offset_in(clocks, at)
        check_action(town, clocks, event, power)
        power = new_power
        obeyed += 1
      }

      expect (at, power) == (at, expected[at - start])
      if power > 0 { lit += 1 }
    }

    expect obeyed == events.size
    check_columns(row, clocks, day_start, day_end, lit)
    monthly[date.month - 1] += lit
  }

  for index, name in time.month_names {
    own_rows = rows.filter(row => row.starts_with("{town.year}-{(index + 1).zero_pad(2)}"))
    expect calendar.contains(
      "\n\n{name} {town.year}\nDate            Offset      Lit  Begins  Events\n"
        + "{own_rows.join("\n")}\nLit in {name}: {hours(monthly[index])}\n"
    )
  }

  expect calendar.ends_with("\nLit in {town.year}: {hours(monthly.sum())}\n")
}

fn expected_row(clocks: Zone, at: Int, power: Int, note: Str) -> Text {
  is_repeated = clocks.to_moment(clocks.to_local(moment_of(at))) is :ambiguous(_, _)
  remark = if is_repeated { " (UTC{offset_in(clocks, at)})" } else { "" }
  "{clocks.format("%Y-%m-%d,%H:%M", moment_of(at))},{power},{note}{remark}"
}

// The list has just the calendar's events. The calendar doesn't say which of them are the sun's, so
// those are the ones in a minute when the lamps would switch even with no dimming.
fn check_list(town: Town, calendar: Str, list: Str) {
  clocks = tzdata.load(town.zone) else panic("that's a zone")
  start = minute_of(clocks.start_of_day(time.Date { year: town.year, month: 1, day: 1 }))
  end = minute_of(clocks.start_of_day(time.Date { year: town.year + 1, month: 1, day: 1 }))
  undimmed = expected_powers(Town { ..town, periods: [] }, clocks, start - 1, end)

  rows = calendar.lines().filter(line => line.starts_with("{town.year}-"))
  var expected: List<Text> = ["date,time,power,note"]
  expected.push(expected_row(clocks, start, read_power(word(rows[0], 4)), "start"))
  for event in rows.flat_map(row => read_events(row)) {
    is_sun = undimmed[event.at - start] != undimmed[event.at - start + 1]
    remark = if event.action.cut('(') is (_, some(words)) { " ({words}" } else { "" }
    note = "{if is_sun { "sun" } else { "dimming" }}{remark}"
    expected.push(expected_row(clocks, event.at, read_power(event.action), note))
  }

  expect list == expected.join("\n") + "\n"
}

// Goes by nothing but the printed list, and compares its dates and times as text.
fn check_warnings(list: Str, warnings: Str) {
  stamps = list.lines()[1..].map(row => "{row[..16]}")
  expect warnings.is_empty() == (stamps == Set.of(stamps).keys().sorted())

  var dates = Set<Text>()
  for i in 1..stamps.size {
    if stamps[i] <= stamps[i - 1] { dates.add(stamps[i][..10]) }
  }

  expect warnings == dates.map(date => warning(date)).join("")
}

fn check(town: Town) {
  arguments = "--year {town.year} --latitude {town.latitude} --longitude {town.longitude}"
    + " --on {town.on} --off {town.off} {town.clock}"
    + town.periods.map(period => period.argument()).join("")
    + town.undimmed.map(list => " --undimmed '{list}'").join("")
  calendar = output_of(arguments)
  check_calendar(town, calendar)

  listed = successful_run("{arguments} --csv")
  check_list(town, calendar, listed.stdout)
  check_warnings(listed.stdout, listed.stderr)
}

test "Longyearbyen, with polar days and nights, and dimming in the hour that changes"
    with scenarios {
  set_time_limit(120s)
  check(Town {
    zone: "Arctic/Longyearbyen",
    year: 2024,
    latitude: 78.22,
    longitude: 15.63,
    on: -6.0,
    off: -2.0,
    clock: "--utc-offset +01:00 --dst-start 'last Sun Mar 02:00' --dst-end 'last Sun Oct 03:00'",
    periods: [Dim("23:00", "05:00", 50), Dim("02:15", "02:45", 30), Dim("11:00", "13:00", 80)],
  })
}

test "Troll, where clocks move two hours and lamps go on at a higher sun than off" with scenarios {
  set_time_limit(120s)
  check(Town {
    zone: "Antarctica/Troll",
    year: 2025,
    latitude: -72.01,
    longitude: 2.53,
    on: -2.0,
    off: -6.0,
    clock: "--utc-offset +00:00 --dst-start 'last Sun Mar 01:00' --dst-end 'last Sun Oct 03:00'"
      + " --dst-shift 120",
    periods: [Dim("22:00", "02:30", 60), Dim("01:30", "04:00", 0)],
  })
}

test "Santiago, where clocks change at midnight and summer spans New Year" with scenarios {
  set_time_limit(120s)
  check(Town {
    zone: "America/Santiago",
    year: 2025,
    latitude: -33.45,
    longitude: -70.67,
    on: -0.833,
    off: -0.833,
    clock: "--utc-offset -04:00 --dst-start 'first Sat Sep 24:00' --dst-end 'first Sat Apr 24:00'",
    periods: [Dim("23:30", "00:30", 70), Dim("00:00", "07:00", 40)],
  })
}

test "St John's in 2009, with lamps that go on after the clocks go back across midnight"
    with scenarios {
  set_time_limit(120s)
  check(Town {
    zone: "America/St_Johns",
    year: 2009,
    latitude: 47.56,
    longitude: -52.71,
    on: -56.0,
    off: -4.0,
    clock: "--utc-offset -03:30 --dst-start 'second Sun Mar 00:01' --dst-end 'first Sun Nov 00:01'",
    periods: [Dim("23:15", "00:30", 50)],
  })
}

test "from pole to pole, with a clock that's far from the sun's time" with scenarios {
  set_time_limit(120s)
  (on, off) = each((-4.0, -4.0), (-23.0, -2.0), (-2.0, -23.0))
  check(Town {
    zone: "Asia/Kathmandu",
    year: 2028,
    latitude: each(-90.0, -63.0, 0.0, 85.0, 89.8),
    longitude: -120.0,
    on,
    off,
    clock: "--utc-offset +05:45",
    periods: [Dim("23:00", "05:00", 50)],
  })
}

test "undimmed polar nights, at New Year and when the clocks change" with scenarios {
  set_time_limit(120s)
  check(Town {
    zone: "Arctic/Longyearbyen",
    year: 2025,
    latitude: 78.22,
    longitude: 15.63,
    on: -4.0,
    off: -4.0,
    clock: "--utc-offset +01:00 --dst-start 'last Sun Mar 02:00' --dst-end 'last Sun Oct 03:00'",
    periods: [Dim("23:00", "05:00", 50), Dim("02:15", "02:45", 0), Dim("11:00", "13:00", 80)],
    undimmed: ["31 Dec-1 Jan,24 Dec", "last Sat Mar,last Sat Oct", "29 Feb"],
  })
}

test "chosen polar nights, in a leap year and a common one" with scenarios {
  set_time_limit(120s)
  check(Town {
    zone: "Arctic/Longyearbyen",
    year: each(2024, 2025),
    latitude: 78.22,
    longitude: 15.63,
    on: -4.0,
    off: -4.0,
    clock: "--utc-offset +01:00 --dst-start 'last Sun Mar 02:00' --dst-end 'last Sun Oct 03:00'",
    periods: [
      Dim("11:00", "13:00", 80, [("on", "Fri-Mon")]),
      Dim("23:00", "05:00", 50, [
        ("on", "Sun-Thu"),
        ("in", "1 Oct-29 Feb"),
        ("except", "26 Dec,second Tue Jan"),
      ]),
      Dim("02:15", "02:45", 30, [("on", "Sat")]),
      Dim("00:00", "03:00", 0, [("in", "29 Feb-5 Mar,31 Dec")]),
    ],
    undimmed: ["24 Dec,fourth Thu Nov"],
  })
}

test "chosen nights in Santiago, where Saturday's has a change of clocks at midnight"
    with scenarios {
  set_time_limit(120s)
  check(Town {
    zone: "America/Santiago",
    year: 2025,
    latitude: -33.45,
    longitude: -70.67,
    on: -0.833,
    off: -0.833,
    clock: "--utc-offset -04:00 --dst-start 'first Sat Sep 24:00' --dst-end 'first Sat Apr 24:00'",
    periods: [
      Dim("23:30", "00:30", 70, [("on", "Sat")]),
      Dim("00:15", "04:00", 40, [("on", "Sun-Fri")]),
    ],
  })
}

test "a list has a warning just when sorting or merging would change it, however clocks change"
    with scenarios {
  set_time_limit(120s)
  (start, end) = each(
    ("1 Apr 22:00", "1 Oct 10:00"),
    ("1 Apr 05:00", "1 Oct 00:30"),
    ("1 Jun 12:00", "1 Jan 00:30"),
    ("31 Dec 23:30", "1 Jun 19:00"),
  )

  periods = each("", "--dim 00:00-00:10=0 --dim 23:45-04:00=50")
  ran = successful_run(
    "--year 2027 --latitude 0 --longitude 0 --on -4 --utc-offset +00:00 --csv {periods}"
      + " --dst-start '{start}' --dst-end '{end}' --dst-shift {each(60, 900)}"
  )

  check_warnings(ran.stdout, ran.stderr)
}
