// A plain model of the lamps: `expected_powers` gives a town's power in each minute. It takes its
// clock from the tz database, and shares only `sun.elevation` with the program. Keep it that way,
// so that no slip can change both.
import time
import zone { LocalTime, Zone }
import ./sun

// Each clause has its word and its list.
pub data Dim { first: Text, last: Text, power: Int, clauses: List<(Text, Text)> }

pub fn Dim.new(first: Str, last: Str, power: Int, clauses: List<(Text, Text)> = []) -> Dim {
  Dim { first, last, power, clauses }
}

pub data Town {
  zone: Text,
  year: time.Year,
  latitude: sun.Latitude,
  longitude: sun.Longitude,
  on: F64,
  off: F64,
  // The arguments that describe `zone`.
  clock: Text,
  periods: List<Dim>,
  undimmed: List<Text> = [],
}

pub fn minute_of(moment: Moment) -> Int { moment.seconds().floor_div(60) }
pub fn next_day(date: time.Date) -> time.Date { date.plus_days(1) else panic("that's a date") }

// A repeated time counts the first time, and a skipped one counts at the jump.
pub fn first_reached(clocks: Zone, date: time.Date, clock_time: Str) -> Int {
  wall = LocalTime { date, time: time.TimeOfDay.parse(clock_time) else panic("that's a time") }
  minute_of(match clocks.to_moment(wall) {
    :unique(moment) | :ambiguous(moment, _) => moment
    :skipped(earlier, _) => clocks.next_change(earlier) else panic("the clocks jump")
  })
}

fn label(pattern: Str, date: time.Date) -> Text { zone.format(pattern, date.start_of_day()) }

// Walks round a leap year from `first` to `last`, which are both weekdays or both dates.
fn labels_between(first: Str, last: Str) -> List<Text> {
  leap_year =
    time.Date { year: 2024, month: 1, day: 1 }.through(time.Date { year: 2024, month: 12, day: 31 })
  cycle = leap_year.map(date => label(if first.size == 3 { "%a" } else { "%-d %b" }, date))
  start = cycle.find(first) else panic("that's in the cycle")
  var labels = List<Text>()
  while not labels.has(last) { labels.push(cycle[(start + labels.size) % cycle.size]) }
  labels
}

// Writes out the ranges of a list that's spelled as in the heading.
fn written_out(list: Str) -> Set<Text> {
  var labels = Set<Text>()
  for item in list.split(',') {
    if item.cut('-') is (first, some(last)) {
      labels.extend(labels_between(first, last))
    } else {
      labels.add(item)
    }
  }

  labels
}

fn is_named(night: time.Date, labels: Set<Text>) -> Bool {
  alike =
    night.with_day(1).through(night.with_day(31)).filter(date => date.weekday() == night.weekday())
  weeks = [("first", 0), ("second", 1), ("third", 2), ("fourth", 3), ("last", alike.size - 1)]
  labels.has(label("%a", night))
    or labels.has(label("%-d %b", night))
    or weeks.any(
      ((week, index)) => alike[index] == night and labels.has("{week} {label("%a %b", night)}")
    )
}

// Returns the power for each minute from `start` until `end`.
pub fn expected_powers(town: Town, clocks: Zone, start: Int, end: Int) -> List<Int> {
  place = sun.Place { latitude: town.latitude, longitude: town.longitude }
  var powers = List<Int>(), is_dark = false, before: F64 = 0.0

  // Half a year is long enough for the sun to leave twilight, even at a pole.
  for at in start - 183 * 1440..end {
    now = sun.elevation(place, Moment.from_seconds(at * 60 + 30))
    if now < town.on <= before or now < min(town.on, town.off) { is_dark = true }
    if before < town.off <= now or now >= max(town.on, town.off) { is_dark = false }
    if at >= start {
      powers.push(if is_dark { 100 } else { 0 })
    }

    before = now
  }

  eve = time.Date { year: town.year - 1, month: 12, day: 31 }
  undimmed = town.undimmed.map(list => written_out(list))
  nights = eve.through(time.Date { ..eve, year: town.year })
    .filter(night => not undimmed.any(labels => is_named(night, labels)))
  for Dim { first, last, power, clauses } in town.periods {
    tests = clauses.map(((kind, list)) => (written_out(list), kind != "except"))
    for night in nights {
      if tests.any(((labels, is_wanted)) => is_named(night, labels) != is_wanted) { continue }
      from = max(first_reached(clocks, night, "12:00"), start)
      to = min(first_reached(clocks, next_day(night), "12:00"), end)
      day_before = night.plus_days(-1) else panic("that's a date")
      for date in day_before.through(next_day(night)) {
        begins = first_reached(clocks, date, first)
        ends = first_reached(clocks, if last < first { next_day(date) } else { date }, last)
        for at in max(begins, from)..min(ends, to) {
          powers[at - start] = min(powers[at - start], power)
        }
      }
    }
  }

  powers
}
