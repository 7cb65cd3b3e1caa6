// Returns the power at each of the times.
fn powers(periods: [Str], times: [Str]) -> List<Int> {
  plan = Plan { periods: periods.map(text => Period.read(text) else panic("that's a period")) }
  times.map(time => Int(allowed_power(plan, parse_time(time) else panic("that's a time"))))
}

test "a period includes its start and not its end" {
  expect powers(["01:00-05:00=50"], ["00:59", "01:00", "04:59", "05:00"]) == [100, 50, 50, 100]
}

test "a period carries across midnight" {
  expect powers(["23:00-05:00=50"], ["22:59", "23:00", "23:59", "24:00", "04:59", "05:00"])
    == [100, 50, 50, 50, 50, 100]
}

test "a period may end at midnight, or last all day" {
  until_midnight = each("22:00-24:00=50", "22:00-00:00=50")
  expect powers([until_midnight], ["21:59", "22:00", "23:59", "00:00"]) == [100, 50, 50, 100]
  expect powers(["00:00-24:00=80"], ["00:00", "12:00", "23:59"]) == [80, 80, 80]
}

test "where periods overlap, the lowest power wins in either order" {
  periods = each(["22:00-06:00=75", "00:00-07:00=40"], ["00:00-07:00=40", "22:00-06:00=75"])
  expect powers(periods, ["21:00", "23:00", "01:00", "06:30", "07:00"]) == [100, 75, 40, 40, 100]
}

test "a period reads back as it's printed" (period: Period) {
  expect Period.read("{period}") == period
}

test "a malformed period is refused" {
  text = each(
    "",
    "23:00-05:00",
    "23:00=50",
    "23:00-05:00=",
    "23:00-05:00=101",
    "23:00-05:00=-1",
    "23:00-05:00=0.5",
    "23:00-23:00=50",
    "24:00-05:00=50",
    "23:00-25:00=50",
  )

  expect Period.read(text) is none
}
