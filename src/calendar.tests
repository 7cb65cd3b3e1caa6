import ./dimming { Period }
import ./local_time { Change }
import ./samples { clock_of, plan_of, site_at }

fn date(text: Str) -> time.Date { time.Date.parse(text) else panic("that's a date") }

// It's always dark here, so that only the clock matters.
fn cave(start: Str, end: Str, year: Year) -> Site {
  site_at(50.0, 0.0, on: 90.0, off: 90.0, clock: clock_of(start, end, year))
}

fn lit_hours(site: Site, first: Str, last: Str) -> List<F64> {
  days(site, Plan {}, date(first), date(last)).map(day => F64(day.schedule.lit_minutes) / 60.0)
}

test "a polar midwinter is lit throughout and a midsummer never is, with no events" {
  (latitude, when, lit_minutes) = each(
    (78.2, "2027-12-21", 1440),
    (78.2, "2027-06-21", 0),
    (-90.0, "2027-12-21", 0),
    (-90.0, "2027-06-21", 1440),
  )

  schedule = days(site_at(latitude, 15.6), Plan {}, date(when), date(when))[0].schedule
  expect schedule.events == [] and schedule.lit_minutes == lit_minutes
}

test "a day on which clocks change has 23 or 25 hours, even if that's at or across midnight" {
  site = cave(each("10 Mar 02:00", "10 Mar 00:00", "9 Mar 24:00"), "10 Oct 02:00", 2027)
  expect lit_hours(site, "2027-03-09", "2027-03-11") == [24.0, 23.0, 24.0]

  other = cave("10 Mar 23:30", each("10 Oct 02:00", "10 Oct 24:00", "10 Oct 00:30"), 2027)
  expect lit_hours(other, "2027-03-09", "2027-03-11") == [24.0, 23.5, 23.5]
  expect lit_hours(other, "2027-10-09", "2027-10-11") == [24.0, 25.0, 24.0]
}

test "an event that's skipped at New Year is in just one of the years" {
  plan = Plan { periods: [Period { start: 23 * 60 + 45, end: 300, power: 50 }] }
  (eve, new_year) = (date("2026-12-31"), date("2027-01-01"))
  ending = days(cave("31 Dec 23:30", "1 Jun 02:00", 2026), plan, eve, eve)[0]
  beginning = days(cave("31 Dec 23:30", "1 Jun 02:00", 2027), plan, new_year, new_year)[0]
  expect ending.schedule.events.map(event => Int(event.after)) == [100]
  expect beginning.schedule.events.map(event => Int(event.after)) == [50, 100, 50]
}

// Lists the clock's time and the new power at each event, from Friday 12 to Sunday 14 March 2027.
fn weekend_events(site: Site, period: Str) -> List<Text> {
  days(site, plan_of([period]), date("2027-03-12"), date("2027-03-14")).flat_map(day => {
    day.schedule.events.map(event => {
      shown = local_time.format_time(local_time.time_of(event.at + event.offset.minutes))
      "{day.date.day} {shown} {event.after}"
    })
  })
}

test "when clocks skip noon, an event goes by the night in which it was due" {
  site = cave("13 Mar 11:30", "1 Oct 02:00", 2027)
  expect weekend_events(site, "11:40-11:50=50 on Fri") == ["13 12:30 50", "13 12:30 100"]
  expect weekend_events(site, "11:40-11:50=50 on Sat") == ["14 11:40 50", "14 11:50 100"]
  expect weekend_events(site, "00:00-24:00=70 on Fri") == ["12 12:00 70", "13 12:30 100"]
}

test "when clocks go back across noon, the night that has ended doesn't return" {
  site = cave("1 Oct 02:00", "13 Mar 12:30", 2027)
  expect weekend_events(site, "00:00-24:00=70 on Fri") == ["12 12:00 70", "13 12:00 100"]
}

test "the farthest offsets still give a whole day" {
  clock = LocalClock { first: Offset { minutes: each(-1439, 1439) } }
  leap_day = date("2028-02-29")
  expect days(site_at(0.0, 0.0, clock: clock), Plan {}, leap_day, leap_day)[0].minutes == 1440
}

test "an event isn't listed again after the clock has gone back and forth by nearly two days" {
  (ahead, behind) = (Offset { minutes: 1439 }, Offset { minutes: -1439 })
  new_year = midnight(date("2027-01-01"))
  changes: List<Change> = [
    Change { at: new_year - 2880, offset: behind },
    Change { at: new_year - 1439, offset: ahead },
  ]

  site = Site {
    ..cave("1 Mar 02:00", "1 Oct 02:00", 2027),
    clock: LocalClock { first: ahead, changes },
  }

  plan = Plan { periods: [Period { start: 720, end: 1440, power: 50 }] }
  both = days(site, plan, date("2026-12-30"), date("2027-01-01"))
  alone = days(site, plan, date("2027-01-01"), date("2027-01-01"))
  expect alone[0] == both[2]
}

// A change of clocks within days of New Year. Weekday rules move about, and so may trade places.
type Near = december_30 | december_31 | last_sunday | january_1 | january_2 | first_sunday
type Shift = Int where 0 < it < minutes_per_day

table words_for(near: Near) -> Str {
  :december_30  => "30 Dec"
  :december_31  => "31 Dec"
  :last_sunday  => "last Sun Dec"
  :january_1    => "1 Jan"
  :january_2    => "2 Jan"
  :first_sunday => "first Sun Jan"
}

fn rule_near(near: Near, at: local_time.TimeOfDay) -> Text {
  "{words_for(near)} {local_time.format_time(at)}"
}

test "one year's calendar runs into the next, however the clocks change around New Year" (
  year: Year,
  start: (Near, local_time.TimeOfDay),
  end: (Near, local_time.TimeOfDay),
  standard: Offset,
  shift: Shift,
  period: Period,
) {
  summer = Offset { minutes: min(standard.minutes + shift, 1439) }
  (forward, back) = (rule_near(start.0, start.1), rule_near(end.0, end.1))

  // Each year has a clock of its own, made from the rules for three years.
  old_clock = clock_of(forward, back, year - 1, standard, summer) catch _ { return }
  new_clock = clock_of(forward, back, year, standard, summer) catch _ { return }
  (eve, new_year) = (date("{year - 1}-12-31"), date("{year}-01-01"))
  plan = Plan { periods: [period] }
  ending = days(site_at(50.0, 0.0, clock: old_clock), plan, eve, eve)[0]
  beginning = days(site_at(50.0, 0.0, clock: new_clock), plan, new_year, new_year)[0]

  expect ending.minutes > 0 and beginning.minutes > 0
  expect beginning.start == ending.start + ending.minutes
  expect beginning.schedule.opening_power
    == (ending.schedule.events.last()?.after else ending.schedule.opening_power)
}
