// The towns whose whole years are compared with the model.
import server/scenarios
import ./comparison { check }
import ./model { Dim, Town }

test "Longyearbyen, with months of light and of dark, and dimming in the hour that changes"
    with scenarios {
  set_time_limit(120s)
  check(Town {
    zone: "Arctic/Longyearbyen",
    year: 2024,
    latitude: 78.22,
    longitude: 15.63,
    on: -6.0,
    off: -2.0,
    clock: "--utc-offset +01:00 --dst-start 'last Sun Mar 02:00' --dst-end 'last Sun Oct 03:00'",
    periods: [Dim("23:00", "05:00", 50), Dim("02:15", "02:45", 30), Dim("11:00", "13:00", 80)],
  })
}

test "Troll, where clocks move two hours and lamps go on at a higher sun than off" with scenarios {
  set_time_limit(120s)
  check(Town {
    zone: "Antarctica/Troll",
    year: 2025,
    latitude: -72.01,
    longitude: 2.53,
    on: -2.0,
    off: -6.0,
    clock: "--utc-offset +00:00 --dst-start 'last Sun Mar 01:00' --dst-end 'last Sun Oct 03:00'"
      + " --dst-shift 120",
    periods: [Dim("22:00", "02:30", 60), Dim("01:30", "04:00", 0)],
  })
}

test "Santiago, where clocks change at midnight and summer spans New Year" with scenarios {
  set_time_limit(120s)
  check(Town {
    zone: "America/Santiago",
    year: 2025,
    latitude: -33.45,
    longitude: -70.67,
    on: -0.833,
    off: -0.833,
    clock: "--utc-offset -04:00 --dst-start 'first Sat Sep 24:00' --dst-end 'first Sat Apr 24:00'",
    periods: [Dim("23:30", "00:30", 70), Dim("00:00", "07:00", 40)],
  })
}

test "St John's in 2009, with lamps that go on after the clocks go back across midnight"
    with scenarios {
  set_time_limit(120s)
  check(Town {
    zone: "America/St_Johns",
    year: 2009,
    latitude: 47.56,
    longitude: -52.71,
    on: -56.0,
    off: -4.0,
    clock: "--utc-offset -03:30 --dst-start 'second Sun Mar 00:01' --dst-end 'first Sun Nov 00:01'",
    periods: [Dim("23:15", "00:30", 50)],
  })
}

test "from pole to pole, with a clock that's far from the sun's time" with scenarios {
  set_time_limit(120s)
  (on, off) = each((-4.0, -4.0), (-23.0, -2.0), (-2.0, -23.0))
  check(Town {
    zone: "Asia/Kathmandu",
    year: 2028,
    latitude: each(-90.0, -63.0, 0.0, 85.0, 89.8),
    longitude: -120.0,
    on,
    off,
    clock: "--utc-offset +05:45",
    periods: [Dim("23:00", "05:00", 50)],
  })
}

test "undimmed nights in the Arctic, at New Year and when the clocks change" with scenarios {
  set_time_limit(120s)
  check(Town {
    zone: "Arctic/Longyearbyen",
    year: 2025,
    latitude: 78.22,
    longitude: 15.63,
    on: -4.0,
    off: -4.0,
    clock: "--utc-offset +01:00 --dst-start 'last Sun Mar 02:00' --dst-end 'last Sun Oct 03:00'",
    periods: [Dim("23:00", "05:00", 50), Dim("02:15", "02:45", 0), Dim("11:00", "13:00", 80)],
    undimmed: ["31 Dec-1 Jan,24 Dec", "last Sat Mar,last Sat Oct", "29 Feb"],
  })
}

test "chosen nights in the Arctic, in a leap year and a common one" with scenarios {
  set_time_limit(120s)
  check(Town {
    zone: "Arctic/Longyearbyen",
    year: each(2024, 2025),
    latitude: 78.22,
    longitude: 15.63,
    on: -4.0,
    off: -4.0,
    clock: "--utc-offset +01:00 --dst-start 'last Sun Mar 02:00' --dst-end 'last Sun Oct 03:00'",
    periods: [
      Dim("11:00", "13:00", 80, [("on", "Fri-Mon")]),
      Dim("23:00", "05:00", 50, [
        ("on", "Sun-Thu"),
        ("in", "1 Oct-29 Feb"),
        ("except", "26 Dec,second Tue Jan"),
      ]),
      Dim("02:15", "02:45", 30, [("on", "Sat")]),
      Dim("00:00", "03:00", 0, [("in", "29 Feb-5 Mar,31 Dec")]),
    ],
    undimmed: ["24 Dec,fourth Thu Nov"],
  })
}

test "chosen nights in Santiago, where Saturday's has a change of clocks at midnight"
    with scenarios {
  set_time_limit(120s)
  check(Town {
    zone: "America/Santiago",
    year: 2025,
    latitude: -33.45,
    longitude: -70.67,
    on: -0.833,
    off: -0.833,
    clock: "--utc-offset -04:00 --dst-start 'first Sat Sep 24:00' --dst-end 'first Sat Apr 24:00'",
    periods: [
      Dim("23:30", "00:30", 70, [("on", "Sat")]),
      Dim("00:15", "04:00", 40, [("on", "Sun-Fri")]),
    ],
  })
}
