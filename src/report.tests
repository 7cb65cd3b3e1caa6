import ./lamps { Schedule }

const winter = Offset { minutes: 60 }
const summer = Offset { minutes: 120 }
const date = time.Date { year: 2027, month: 3, day: 28 }

// `minute` counts from the date's midnight, on a clock with this offset.
fn event(minute: Int, offset: Offset, before: Power, after: Power) -> Event {
  Event {
    at: local_time.midnight(date) + minute - offset.minutes,
    offset,
    before,
    after,
    due: none,
  }
}

fn row_of(offsets: [Offset], opening_power: Power, events: [Event], lit_minutes: Int) -> Text {
  row(Day {
    date,
    start: local_time.midnight(date) - offsets[0].minutes,
    minutes: 1440,
    offsets,
    schedule: Schedule { opening_power, events, lit_minutes },
  })
}

test "an ordinary day" {
  events = [event(300, winter, 50, 100), event(365, winter, 100, 0), event(1200, winter, 0, 100)]
  expect row_of([winter], 50, events, 605)
    == "2027-03-28 Sun  +01:00   10h05m     50%  05:00 up to 100%, 06:05 off, 20:00 on at 100%\n"
}

test "a polar day or night says so" {
  expect row_of([winter], 0, [], 0) == "2027-03-28 Sun  +01:00    0h00m     off  off all day\n"
  expect row_of([winter], 100, [event(1380, winter, 100, 50)], 1440)
    == "2027-03-28 Sun  +01:00   24h00m    100%  on all day, 23:00 down to 50%\n"
}

test "when clocks change, each time has its offset" {
  expect row_of(
    [summer, winter],
    50,
    [event(150, summer, 50, 100), event(150, winter, 100, 0)],
    210,
  ) == "2027-03-28 Sun  changes   3h30m     50%  02:30+02:00 up to 100%, 02:30+01:00 off\n"
}

test "a time on the previous date has that date" {
  expect row_of([summer, winter], 100, [event(-15, winter, 100, 0)], 45)
    .ends_with("  2027-03-27 23:45+01:00 off\n")
}

test "a skipped event says what time it was set for" {
  skipped = Event { ..event(180, summer, 100, 50), due: local_time.midnight(date) + 150 }
  expect action(skipped) == "down to 50% (for the skipped 02:30)"
  expect action(Event { ..skipped, due: local_time.midnight(date) + 180 }) == "down to 50%"
}
