import time
import ./local_time { Change }
import ./samples { site_at }

fn instant(text: Str) -> Instant {
  (time.parse("{text}:00Z") else panic("that's a time")).seconds() / 60
}

test "London's sunrise and sunset at midsummer are the published 04:43 and 21:21, to a minute" {
  london = site_at(51.5074, -0.1278, -0.833, -0.833)
  day = minutes(london, instant("2024-06-20T00:00"), instant("2024-06-21T00:00"))
  daylight = day.filter(minute => not minute.is_dark)
  sunrise = daylight[0].at
  expect sunrise == instant("2024-06-20T03:43")
  expect sunrise + daylight.size == instant("2024-06-20T20:21")
}

test "a twilight that began weeks ago keeps the state that it began with" {
  // At the North Pole the sun is near -8 degrees on both dates, rising in spring.
  is_spring = each(true, false)
  at = instant(if is_spring { "2027-02-28T00:00" } else { "2027-10-14T00:00" })
  expect minutes(site_at(90.0, 0.0, -12.0, -4.0), at, at + 1)[0].is_dark == is_spring
  expect minutes(site_at(90.0, 0.0, -4.0, -12.0), at, at + 1)[0].is_dark != is_spring
}

test "if the sun never reaches either threshold, it's dark if the sun is below the one for on" {
  at = instant("2027-01-01T00:00")
  expect not minutes(site_at(90.0, 0.0, -30.0, 30.0), at, at + 1)[0].is_dark
  expect minutes(site_at(90.0, 0.0, 30.0, -30.0), at, at + 1)[0].is_dark
}

test "the timer jumps when clocks go forward, and waits when they go back" {
  (standard, ahead) = (Offset { minutes: 0 }, Offset { minutes: 3 })
  clock = LocalClock {
    first: standard,
    changes: [Change { at: 2, offset: ahead }, Change { at: 4, offset: standard }],
  }

  site = site_at(0.0, 0.0, 0.0, 0.0, clock)
  expect minutes(site, 0, 9).map(minute => minute.timer) == [0, 1, 5, 6, 6, 6, 6, 7, 8]
}
