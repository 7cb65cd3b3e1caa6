test parse_time {
  "00:00"  => 0
  "5:07"   => 307
  "23:59"  => 1439
  "24:00"  => 1440
  "24:01"  => none
  "12:60"  => none
  "12:5"   => none
  "12"     => none
  ":30"    => none
  "-1:30"  => none
  "012:30" => none
}

test "an offset's sign covers its minutes too" {
  expect Offset.read("-03:30") == Offset { minutes: -210 }
  expect Offset.read("-00:30") == Offset { minutes: -30 }
  expect Offset.read("+05:45") == Offset { minutes: 345 }
  expect Offset.read("00:00") == Offset { minutes: 0 }
  expect "{Offset { minutes: -30 }}" == "-00:30"
}

test "a malformed offset is refused" {
  expect Offset.read(each("", "1", "+24:00", "-24:00", "++01:00", "+-01:00", "+1.5")) is none
}

test "an offset reads back as it's printed" (offset: Offset) {
  expect Offset.read("{offset}") == offset
}

test "a reading before 1970 has the right date and time" {
  expect "{date_of(-1)} {format_time(time_of(-1))}" == "1969-12-31 23:59"
  expect midnight(date_of(-1)) == -1440
}

test "a change applies from its own instant" {
  (winter, summer) = (Offset { minutes: 60 }, Offset { minutes: 120 })
  clock = LocalClock {
    first: winter,
    changes: [Change { at: 100, offset: summer }, Change { at: 200, offset: winter }],
  }

  expect [99, 100, 199, 200].map(at => clock.offset_at(at)) == [winter, summer, summer, winter]
}

test "both passes through a repeated time are repeated, and nothing around a jump is" {
  shift = each(1, 60, 1439)
  (winter, summer) = (Offset { minutes: -30 }, Offset { minutes: shift - 30 })
  clock = LocalClock {
    first: summer,
    changes: [Change { at: 0, offset: winter }, Change { at: 1440, offset: summer }],
  }

  for at in -3000..3000 { expect clock.is_repeated(at) == (-shift <= at < shift) }
}

test "a change to the offset that the clock already has repeats nothing" {
  (winter, summer) = (Offset { minutes: 60 }, Offset { minutes: 120 })
  clock = LocalClock {
    first: summer,
    changes: [Change { at: 0, offset: winter }, Change { at: 1440, offset: winter }],
  }

  for at in -3000..3000 { expect clock.is_repeated(at) == (-60 <= at < 60) }
}
