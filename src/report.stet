// Lays the calendar out as text, with a table for each month.
import time
import ./calendar { Day, Year, lists_its_offsets }
import ./date_names { short_weekday }
import ./dimming { Plan, Power }
import ./lamps { Event }
import ./local_time {
  Instant, LocalClock, Offset, date_of, format_time, minutes_shown, offset_shown, time_of,
}
import ./output { skipped_remark }
import ./photocell { Thresholds }
import ./sun { Place }
import ./timeline { Site }

pub fn text(site: Site, plan: Plan, year: Year) -> Text {
  days = calendar.year(site, plan, year)
  var report = heading(site, plan, year)
  for month in days.chunks_by(day => day.date.month) {
    name = time.month_names[month[0].date.month - 1]
    report.add("\n{name} {year}\n")
    report.add(columns("Date", "Offset", "Lit", "Begins", "Events"))
    for day in month { report.add(row(day)) }
    report.add("Lit in {name}: {total_lit(month)}\n")
  }

  report + "\nLit in {year}: {total_lit(days)}\n"
}

// Repeats the settings, so that a printed calendar can be checked and a wrong sign stands out.
fn heading(site: Site, plan: Plan, year: Year) -> Text {
  var entries: List<Text> = [place_entry(site.place)]
  entries += threshold_entries(site.thresholds)
  entries.push(dimming_entry(plan))
  if not plan.undimmed.is_empty() { entries.push(undimmed_entry(plan)) }
  if plan.has_clauses() or not plan.undimmed.is_empty() {
    entries.push(entry("Nights", ["run from 12:00 on the day named until 12:00 the next day"]))
  }

  entries.push(entry("Clocks", clock_changes(site.clock, year)))
  """
    Streetlight calendar for {year}

    {entries.join("\n")}

    Times are local, to the nearest minute. The sun's elevation leaves out refraction and is good to
    about 0.01 degrees: seconds in most places, but many minutes where it grazes a threshold.

    """
}

const label_width = 9

// A label in the heading, with its lines one above another beside it.
fn entry(label: Str, lines: [Text]) -> Text {
  label.pad_end(label_width) + lines.join("\n" + " ".repeat(label_width))
}

fn place_entry(place: Place) -> Text {
  (latitude, longitude) = (place.latitude, place.longitude)
  entry("Place", ["{angle(latitude, "north", "south")}, {angle(longitude, "east", "west")}"])
}

// With `on` above `off`, a sun that turns back between them switches back at the same threshold.
fn threshold_entries(thresholds: Thresholds) -> List<Text> {
  (on, off) = (thresholds.on, thresholds.off)
  var dusk = "as the sun's center sinks below {on} degrees", dawn = "as it rises to {off} degrees"
  if on > off {
    dusk.add(", or below {off} if it hasn't risen to {on}")
    dawn.add(", or to {on} if it hasn't sunk below {off}")
  }

  [entry("On", [dusk]), entry("Off", [dawn])]
}

// Clauses have commas of their own, so with any of them each period gets a line.
fn dimming_entry(plan: Plan) -> Text {
  if plan.periods.is_empty() { return entry("Dimming", ["none"]) }
  periods = plan.periods.map(period => "{period}")
  if plan.has_clauses() {
    entry("Dimming", periods)
  } else {
    entry("Dimming", [periods.join(", ")])
  }
}

fn undimmed_entry(plan: Plan) -> Text {
  entry("Undimmed", [plan.undimmed.map(dates => "{dates}").join(",")])
}

fn angle(degrees: F64, positive: Str, negative: Str) -> Text {
  "{degrees.abs()} degrees {if degrees < 0.0 { negative } else { positive }}"
}

fn clock_changes(clock: LocalClock, year: Year) -> List<Text> {
  var lines = List<Text>()
  for change in clock.changes {
    before = clock.offset_at(change.at - 1)
    if before == change.offset { continue }  // The two rules have traded places since last year.
    if [before, change.offset].any(offset => date_of(change.at + offset.minutes).year == year) {
      lines.push("{timestamp(change.at, before)} becomes {timestamp(change.at, change.offset)}")
    }
  }

  if lines.is_empty() { ["UTC{clock.first} all year"] } else { lines }
}

// The instant that someone would read from a date, a time and an offset.
spec fn instant_shown(date: [u8], clock_time: [u8], offset: [u8]) -> Int? {
  day = time.epoch_day(try time.parsed_date(date))
  day * 1440 + (try minutes_shown(clock_time)) - (try offset_shown(offset))
}

// The same for all three, as in 2027-10-31 01:15+01:00.
spec fn instant_stamped(stamp: [u8]) -> Int? {
  if stamp.size != 22 or stamp[10] != ' ' { return none }
  instant_shown(stamp[..10], stamp[11..16], stamp[16..])
}

// The same for a time in a row, whose first two columns give any date or offset that it lacks.
spec fn instant_in_row(line: [u8], stamp: [u8]) -> Int? {
  if line.size < 22 { return none }
  match stamp.size {
    5 => instant_shown(line[..10], stamp, line[16..22])
    11 => instant_shown(line[..10], stamp[..5], stamp[5..])
    else => instant_stamped(stamp)
  }
}

// The line begins with the day's date, and then its offset if it has just one.
spec fn begins_row(line: [u8], day: Day) -> Bool {
  line.size >= 22
    and time.parsed_date(line[..10]) == day.date
    and if day.offsets is [only] { offset_shown(line[16..22]) == only.minutes }
}

fn timestamp(at: Instant, offset: Offset) -> Text {
  claim instant_stamped(result.bytes) == at

  reading = at + offset.minutes
  date = date_of(reading)
  "{date} {format_time(time_of(reading))}{offset}"
}

fn columns(date: Str, offset: Str, lit: Str, begins: Str, events: Str) -> Text {
  claim if date.size == 14 and date.is_ascii() and offset.size >= 6 {
    result.size >= 22
      and result.bytes[..14] == date.bytes
      and result.bytes[16..22] == offset.bytes[..6]
  }

  "{date.pad_end(14)}  {offset.pad_end(7)}  {lit.pad_start(6)}  {begins.pad_start(6)}  {events}\n"
}

fn row(day: Day) -> Text {
  proved require lists_its_offsets(day)

  claim begins_row(result.bytes, day)

  // Every event's time names one instant, which is the event's.
  claim every event in day.schedule.events {
    instant_in_row(result.bytes, when(event, day).bytes) == event.at
  }

  proof time.date_text_round_trip(day.date, [])
  schedule = day.schedule
  var events = schedule.events.map(event => "{when(event, day)} {action(event)}")
  if schedule.lit_minutes == day.minutes { events.insert(0, "on all day") }
  if schedule.lit_minutes == 0 { events.insert(0, "off all day") }

  columns(
    "{day.date} {short_weekday(day.date.weekday())}",
    if day.offsets is [only] { "{only}" } else { "changes" },
    hours(schedule.lit_minutes),
    if schedule.opening_power == 0 { "off" } else { "{schedule.opening_power}%" },
    events.join(", "),
  )
}

// A time leaves out only what its row already says. It needs a date of its own if the clocks have
// gone back across midnight.
fn when(event: Event, day: Day) -> Text {
  proved require day.offsets.has(event.offset)
  claim every line: List<u8> {
    if begins_row(line, day) { instant_in_row(line, result.bytes) == event.at }
  }

  reading = event.at + event.offset.minutes
  if date_of(reading) != day.date { return timestamp(event.at, event.offset) }
  clock_time = format_time(time_of(reading))
  if day.offsets.size == 1 { clock_time } else { "{clock_time}{event.offset}" }
}

table change_of_power(before: Power, after: Power) -> Text {
  _ | 0 => "off"
  0 | _ => "on at {after}%"
  _ | _ => "{if after < before { "down" } else { "up" }} to {after}%"
}

fn action(event: Event) -> Text {
  change_of_power(event.before, event.after) + skipped_remark(event)
}

fn total_lit(days: [Day]) -> Text { hours(days.sum(day => day.schedule.lit_minutes)) }
fn hours(minutes: Int) -> Text { "{minutes / 60}h{(minutes % 60).zero_pad(2)}m" }
