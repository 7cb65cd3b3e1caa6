import ./samples { plan_of }

// Returns the power at each of the times.
fn powers(periods: [Str], times: [Str]) -> List<Int> {
  plan = plan_of(periods)
  times.map(time => Int(allowed_power(plan, parse_time(time) else panic("that's a time"))))
}

test "a period includes its start and not its end" {
  expect powers(["01:00-05:00=50"], ["00:59", "01:00", "04:59", "05:00"]) == [100, 50, 50, 100]
}

test "a period carries across midnight" {
  expect powers(["23:00-05:00=50"], ["22:59", "23:00", "23:59", "24:00", "04:59", "05:00"])
    == [100, 50, 50, 50, 50, 100]
}

test "a period may end at midnight, or last all day" {
  until_midnight = each("22:00-24:00=50", "22:00-00:00=50")
  expect powers([until_midnight], ["21:59", "22:00", "23:59", "00:00"]) == [100, 50, 50, 100]
  expect powers(["00:00-24:00=80"], ["00:00", "12:00", "23:59"]) == [80, 80, 80]
}

test "where periods overlap, the lowest power wins in either order" {
  periods = each(["22:00-06:00=75", "00:00-07:00=40"], ["00:00-07:00=40", "22:00-06:00=75"])
  expect powers(periods, ["21:00", "23:00", "01:00", "06:30", "07:00"]) == [100, 75, 40, 40, 100]
}

// The same for hours counted from the start of Friday 2 January 1970.
fn powers_from_friday(periods: [Str], hours: [Int], undimmed: [Str] = []) -> List<Int> {
  plan = plan_of(periods, undimmed)
  hours.map(hour => Int(allowed_power(plan, minutes_per_day + hour * 60)))
}

test "the small hours belong to the night before" {
  period = "00:30-05:00=0 {each("on Fri", "in 2 Jan", "except 1 Jan,3 Jan")}"
  expect powers_from_friday([period], [1, 25, 49]) == [100, 0, 100]
}

test "a period that spans noon is in force only for the part in a chosen night" {
  expect powers_from_friday(["00:00-24:00=70 on Fri"], [11, 12, 24, 35, 36])
    == [100, 70, 70, 70, 100]
  expect powers_from_friday(["11:00-13:00=70 on Fri"], [11, 12, 24, 35, 36])
    == [100, 70, 100, 70, 100]
}

test "the lowest power wins only among periods in force" {
  expect powers_from_friday(["22:00-06:00=50", "23:00-05:00=0 on Sat"], [23, 47]) == [50, 0]
}

test "an undimmed night outranks a period that chooses it" {
  expect powers_from_friday(["00:00-24:00=0 in 1 Jan-3 Jan"], [11, 12, 35, 36], ["1 May", "2 Jan"])
    == [0, 100, 100, 0]
}

test "a period reads back as it's printed" (period: Period) {
  expect Period.read("{period}") == period
}

test "a malformed period is refused" {
  text = each(
    "",
    "23:00-05:00",
    "23:00=50",
    "23:00-05:00=",
    "23:00-05:00=101",
    "23:00-05:00=-1",
    "23:00-05:00=0.5",
    "23:00-23:00=50",
    "24:00-05:00=50",
    "23:00-25:00=50",
    " 23:00-05:00=50",
    "23:00-05:00=50 ",
    "23:00-05:00=50on Fri",
    "23:00-05:00=50 Fri",
    "23:00 - 05:00=50 on Fri",
    "on Fri",
  )

  expect Period.read(text) is none
}
