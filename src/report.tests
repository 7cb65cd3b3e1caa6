import ./date_names
import ./lamps { Schedule }
import ./nights
import ./photocell { Photocell }
import ./samples { clock_of, plan_of, site_at }

const winter = Offset { minutes: 60 }
const summer = Offset { minutes: 120 }
const date = time.Date { year: 2027, month: 3, day: 28 }

// `minute` counts from the date's midnight, on a clock with this offset.
fn event(minute: Int, offset: Offset, before: Power, after: Power) -> Event {
  Event {
    at: local_time.midnight(date) + minute - offset.minutes,
    offset,
    before,
    after,
    due: none,
  }
}

fn row_of(offsets: [Offset], opening_power: Power, events: [Event], lit_minutes: Int) -> Text {
  row(Day {
    date,
    start: local_time.midnight(date) - offsets[0].minutes,
    minutes: 1440,
    offsets,
    schedule: Schedule { opening_power, events, lit_minutes },
  })
}

test "an ordinary day" {
  events = [event(300, winter, 50, 100), event(365, winter, 100, 0), event(1200, winter, 0, 100)]
  expect row_of([winter], 50, events, 605)
    == "2027-03-28 Sun  +01:00   10h05m     50%  05:00 up to 100%, 06:05 off, 20:00 on at 100%\n"
}

test "a day that's all light or all dark says so" {
  expect row_of([winter], 0, [], 0) == "2027-03-28 Sun  +01:00    0h00m     off  off all day\n"
  expect row_of([winter], 100, [event(1380, winter, 100, 50)], 1440)
    == "2027-03-28 Sun  +01:00   24h00m    100%  on all day, 23:00 down to 50%\n"
}

test "all day means all of a day that's short or long, and not 24 hours of it" {
  minutes = each(1380, 1500)
  lit_minutes = each(0, 1, 1379, min(minutes, 1440), minutes)
  text = row(Day {
    date,
    start: local_time.midnight(date) - winter.minutes,
    minutes,
    offsets: [winter, summer],
    schedule: Schedule { opening_power: 100, events: [], lit_minutes },
  })

  expect text.contains("on all day") == (lit_minutes == minutes)
  expect text.contains("off all day") == (lit_minutes == 0)
}

test "when clocks change, each time has its offset" {
  expect row_of(
    [summer, winter],
    50,
    [event(150, summer, 50, 100), event(150, winter, 100, 0)],
    210,
  ) == "2027-03-28 Sun  changes   3h30m     50%  02:30+02:00 up to 100%, 02:30+01:00 off\n"
}

test "a time on the previous date has that date" {
  expect row_of([summer, winter], 100, [event(-15, winter, 100, 0)], 45)
    .ends_with("  2027-03-27 23:45+01:00 off\n")
}

test "a skipped event says what time it was set for" {
  skipped = Event { ..event(180, summer, 100, 50), due: local_time.midnight(date) + 150 }
  expect action(skipped) == "down to 50% (for the skipped 02:30)"
  expect action(Event { ..skipped, due: local_time.midnight(date) + 179 })
    == "down to 50% (for the skipped 02:59)"
  expect action(Event { ..skipped, due: local_time.midnight(date) + 180 }) == "down to 50%"
}

test "the heading repeats the settings" {
  clock = clock_of("first Sun Oct 02:00", "first Sun Apr 03:00", 2027, winter, summer)
  site = site_at(-33.5, 18.25, -6.0, -2.5, clock)
  plan = plan_of(["23:00-05:00=50", "01:00-24:00=0"])
  expect heading(site, plan, 2027).lines()[..8].join("\n") == """
    Streetlight calendar for 2027

    Place    33.5 degrees south, 18.25 degrees east
    On       as the sun's center sinks below -6 degrees
    Off      as it rises to -2.5 degrees
    Dimming  23:00-05:00=50%, 01:00-24:00=0%
    Clocks   2027-04-04 03:00+02:00 becomes 2027-04-04 02:00+01:00
             2027-10-03 02:00+01:00 becomes 2027-10-03 03:00+02:00
    """
  expect heading(site, Plan {}, 2027).lines()[5] == "Dimming  none"
  expect angle(0.0, "east", "west") == "0 degrees east"
}

fn heading_at_equator(thresholds: Thresholds, plan: Plan) -> Text {
  heading(site_at(0.0, 0.0, thresholds.on, thresholds.off), plan, 2027)
}

fn elevations_in(text: Str, label: Str) -> List<F64> {
  line = text.lines().first_where(each => each.starts_with(label)) else panic("there's such a line")
  line.words().filter_map(word => word.to_float())
}

// There are few of these, so that the sun often turns back between the thresholds or right at one.
type Degrees = Int where -3 <= it <= 3

test "someone who follows the heading's words switches just when the lamps do" (
  on: Degrees,
  off: Degrees,
  begins_lit: Bool,
  path: List<Degrees>,
) {
  thresholds = Thresholds { on: F64(on), off: F64(off) }
  text = heading_at_equator(thresholds, Plan {})
  (on_words, off_words) = (elevations_in(text, "On "), elevations_in(text, "Off "))

  var is_lit = begins_lit, before: F64 = if begins_lit { -10.0 } else { 10.0 }
  var photocell = Photocell(thresholds, before), since_switch: List<F64> = [before]
  for degrees in path {
    now = F64(degrees)
    switches = if is_lit {
      before < off_words[0] <= now
        or (off_words is [_, other, low]
          and before < other <= now
          and not since_switch.any(seen => seen < low))
    } else {
      now < on_words[0] <= before
        or (on_words is [_, other, high]
          and now < other <= before
          and not since_switch.any(seen => seen >= high))
    }

    if switches {
      is_lit = not is_lit
      since_switch.clear()
    }

    since_switch.push(now)
    before = now
    photocell.see(now)
    expect is_lit == photocell.is_dark
  }
}

test "the heading gives second elevations only if --on is above --off" (on: Degrees, off: Degrees) {
  text = heading_at_equator(Thresholds { on: F64(on), off: F64(off) }, Plan {})
  expect elevations_in(text, each("On ", "Off ")).size == if on > off { 3 } else { 1 }
}

// The heading's lines between Off and Clocks.
fn plan_lines(plan: Plan) -> Text {
  lines = heading_at_equator(Thresholds { on: -4.0, off: -4.0 }, plan).lines()
  clocks = lines.find_where(line => line.starts_with("Clocks")) else panic("there's such a line")
  lines[5..clocks].join("\n")
}

const nights_line = "Nights   run from 12:00 on the day named until 12:00 the next day"

test "if any period has a clause, each has its own line in the heading" {
  clause = each("on Fri", "in 1 May", "except 1 May")
  expect plan_lines(plan_of(["23:00-05:00=50", "1:00-2:00=0 {clause}"]))
    == "Dimming  23:00-05:00=50%\n         01:00-02:00=0% {clause}\n{nights_line}"
}

test "the heading has all the undimmed dates as one list, even with no dimming" {
  expect plan_lines(plan_of([], ["31 Dec, 24 Dec", "31 Dec"]))
    == "Dimming  none\nUndimmed 31 Dec,24 Dec,31 Dec\n{nights_line}"
}

test "the heading says how nights run just when it names a day" (plan: Plan) {
  lines = heading_at_equator(Thresholds { on: -4.0, off: -4.0 }, plan).lines()
  clocks = lines.find_where(line => line.starts_with("Clocks")) else panic("there's such a line")
  names_a_day = lines[..clocks].any(line => {
    line.split_in(ascii_set(" ,-")).any(word => {
      date_names.parse_weekday(word) is not none or date_names.parse_month(word) is not none
    })
  })

  expect lines.count(line => line.starts_with("Nights")) == if names_a_day { 1 } else { 0 }
  if not names_a_day { return }

  // The line is just above the clocks, and its times are those at which a night begins and ends.
  [from, until] = lines[clocks - 1].words().filter_map(word => local_time.parse_time(word))
    else panic("it has two times")
  (first, last) = (local_time.midnight(date) + from, local_time.midnight(date) + 1440 + until - 1)
  expect nights.night_of(first - 1) < date
  expect nights.night_of(first) == date == nights.night_of(last)
  expect nights.night_of(last + 1) > date
}

fn changes_listed(start: Str, end: Str, year: Year) -> List<Text> {
  clock_changes(clock_of(start, end, year, winter, summer), year)
}

test "a change of clocks across New Year is in the heading of both years" {
  expect changes_listed("1 Jun 02:00", "1 Jan 00:00", 2027) == [
    "2027-01-01 00:00+02:00 becomes 2026-12-31 23:00+01:00",
    "2027-06-01 02:00+01:00 becomes 2027-06-01 03:00+02:00",
    "2028-01-01 00:00+02:00 becomes 2027-12-31 23:00+01:00",
  ]
}

test "a rule that finds the clocks already at its offset isn't listed as a change" {
  // The start comes before the end in 2029, and after it in 2030.
  expect changes_listed("first Sun Apr 02:00", "4 Apr 03:00", 2030)
    == ["2030-04-07 02:00+01:00 becomes 2030-04-07 03:00+02:00"]
  expect changes_listed("last Sun Dec 24:00", "28 Dec 03:00", 2023) == ["UTC+01:00 all year"]
}
