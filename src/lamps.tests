import ./dimming { Period }

// Each minute is a timer's reading, and whether it's dark.
fn minutes_of(steps: [(Int, Bool)]) -> List<Minute> {
  List.filled_by(steps.size, at => {
    (timer, is_dark) = steps[at]
    Minute { at, offset: Offset { minutes: 0 }, timer, sun: 0.0, is_dark }
  })
}

fn dark_minutes(timers: [Int]) -> List<Minute> { minutes_of(timers.map(timer => (timer, true))) }

// Lists each event's instant and its new power.
fn changes(minutes: [Minute], periods: [Period]) -> List<(Int, Int)> {
  schedule(minutes, Plan { periods }).events.map(event => (event.at, Int(event.after)))
}

const half = Period { start: 10, end: 20, power: 50 }

test "lamps that come on during a dimming period come on dimmed" {
  expect changes(minutes_of([(11, false), (12, true), (13, false)]), [half]) == [(1, 50), (2, 0)]
}

test "a period that ends while it's light, or just at dawn, lights nothing" {
  expect changes(minutes_of([(19, false), (20, false)]), [half]) == []
  expect changes(minutes_of([(19, true), (20, false)]), [half]) == [(1, 0)]
}

test "nothing happens at midnight inside a period, or between two that meet there" {
  whole: List<Period> = [Period { start: 1380, end: 300, power: 50 }]
  split: List<Period> = [
    Period { start: 1380, end: 1440, power: 50 },
    Period { start: 0, end: 300, power: 50 },
  ]
  expect changes(dark_minutes([1438, 1439, 1440, 1441]), each(whole, split)) == []
}

test "events that the clock skips happen at the jump, in order" {
  expect changes(dark_minutes([5, 15, 16]), [half]) == [(1, 50)]
  expect changes(dark_minutes([5, 25, 26]), [half]) == [(1, 50), (1, 100)]
}

test "an event doesn't happen again while the timer waits" {
  expect changes(dark_minutes([9, 10, 10, 10, 11]), [half]) == [(1, 50)]
}

test "a jump at dawn or dusk only switches the lamps" {
  expect changes(minutes_of([(5, true), (25, false)]), [half]) == [(1, 0)]
  expect changes(minutes_of([(5, false), (25, true)]), [half]) == [(1, 100)]
}

test "dimmed minutes count as lit, unless the power is 0" {
  expect schedule(dark_minutes([8, 9, 10, 11]), Plan { periods: [half] }).lit_minutes == 3
  expect schedule(dark_minutes([8, 9, 10, 11]), Plan {
    periods: [Period { ..half, power: 0 }],
  }).lit_minutes == 1
}
