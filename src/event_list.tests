import server/scenarios
import ./commands { output_of, successful_run }
import ./comparison { check_warnings }

fn list_for(arguments: Str, warned: [Str] = []) -> Text { output_of("{arguments} --csv", warned) }

// Returns all the rows that have one of these dates, in the list's order.
fn rows_on(list: Str, dates: [Str]) -> Text {
  list.lines().filter(line => dates.any(date => line.starts_with(date))).join("\n")
}

test "London's times are plain, even on the days when clocks change" with scenarios {
  set_time_limit(120s)
  list = list_for(
    "--year 2027 --latitude 51.5 --longitude -0.13 --on -4 --off -3 --utc-offset +00:00"
      + " --dst-start 'last Sun Mar 01:00' --dst-end 'last Sun Oct 02:00' --dst-shift 60"
      + " --dim 23:00-05:00=50 --undimmed '31 Dec'"
  )

  expect list.lines().size == 1382
  expect rows_on(list, ["2027-01-01", "2027-03-28", "2027-10-31", "2027-12-31"]) == """
    2027-01-01,00:00,100,start
    2027-01-01,07:49,0,sun
    2027-01-01,16:27,100,sun
    2027-01-01,23:00,50,dimming
    2027-03-28,05:00,100,dimming
    2027-03-28,06:32,0,sun
    2027-03-28,19:47,100,sun
    2027-03-28,23:00,50,dimming
    2027-10-31,05:00,100,dimming
    2027-10-31,06:37,0,sun
    2027-10-31,16:57,100,sun
    2027-10-31,23:00,50,dimming
    2027-12-31,05:00,100,dimming
    2027-12-31,07:49,0,sun
    2027-12-31,16:26,100,sun
    """
}

test "Tromsø's skipped event says what time it was set for" with scenarios {
  set_time_limit(120s)
  list = list_for(
    "--year 2027 --latitude 69.65 --longitude 18.96 --on -2 --off -1 --utc-offset +01:00"
      + " --dst-start 'last Sun Mar 02:00' --dst-end 'last Sun Oct 03:00' --dst-shift 60"
      + " --dim '02:30-04:00=30 in 1 Mar-31 Mar'"
  )

  expect list.lines().size == 544
  expect rows_on(list, ["2027-03-28"]) == """
    2027-03-28,03:00,30,dimming (for the skipped 02:30)
    2027-03-28,04:00,100,dimming
    2027-03-28,06:07,0,sun
    2027-03-28,19:46,100,sun
    """
}

test "Singapore's start row comes before an event in the year's first minute" with scenarios {
  set_time_limit(120s)
  list = list_for(
    "--year 2028 --latitude 1.35 --longitude 103.82 --on -4 --off -4 --utc-offset +08:00"
      + " --dim '00:00-05:00=0 on Fri'",
    warned: ["2028-01-01"],
  )

  expect list.lines().size == 840
  expect rows_on(list, ["2028-01-01"]) == """
    2028-01-01,00:00,100,start
    2028-01-01,00:00,0,dimming
    2028-01-01,05:00,100,dimming
    2028-01-01,06:53,0,sun
    2028-01-01,19:23,100,sun
    """
}

test "a day with no event has no row, and a year with none still starts" with scenarios {
  set_time_limit(120s)
  (arguments, expected) = each(
    (
      "--latitude -90 --on -6 --off -6 --utc-offset +12:00",
      "2027-01-01,00:00,0,start\n2027-04-05,18:01,100,sun\n2027-09-08,02:38,0,sun\n",
    ),
    ("--latitude 90 --on 30 --off 30 --utc-offset +00:00", "2027-01-01,00:00,100,start\n"),
  )

  expect list_for("--year 2027 --longitude 0 {arguments}") == "date,time,power,note\n{expected}"
}

test "Troll's list has a warning, since a time goes back" with scenarios {
  set_time_limit(120s)
  list = list_for(
    "--year 2027 --latitude -72.01 --longitude 2.53 --on -2 --off -2 --utc-offset +00:00"
      + " --dst-start 'last Sun Mar 01:00' --dst-end 'last Sun Oct 03:00' --dst-shift 120"
      + " --dim 02:30-05:00=50",
    warned: ["2027-10-31"],
  )

  expect list.lines().size == 895
  expect rows_on(list, ["2027-10-31"]) == """
    2027-10-31,02:30,50,dimming (UTC+02:00)
    2027-10-31,01:25,0,sun (UTC+00:00)
    2027-10-31,21:50,100,sun
    """
}

test "Tromsø's list has a warning if a whole period is skipped, since a time repeats"
    with scenarios {
  set_time_limit(120s)
  list = list_for(
    "--year 2027 --latitude 69.65 --longitude 18.96 --on -2 --off -1 --utc-offset +01:00"
      + " --dst-start 'last Sun Mar 02:00' --dst-end 'last Sun Oct 03:00' --dst-shift 60"
      + " --dim 02:10-02:40=0",
    warned: ["2027-03-28"],
  )

  expect list.lines().size == 1034
  expect rows_on(list, ["2027-03-28"]) == """
    2027-03-28,03:00,0,dimming (for the skipped 02:10)
    2027-03-28,03:00,100,dimming (for the skipped 02:40)
    2027-03-28,06:07,0,sun
    2027-03-28,19:46,100,sun
    """
}

test "London's list has no warning for a skipped or repeated time that leaves it in order"
    with scenarios {
  set_time_limit(120s)
  list = list_for(
    "--year 2027 --latitude 51.5 --longitude -0.13 --on -4 --off -4 --utc-offset +00:00"
      + " --dst-start 'last Sun Mar 01:00' --dst-end 'last Sun Oct 02:00' --dst-shift 60"
      + " --dim 01:30-05:00=0"
  )

  expect list.lines().size == 1286
  expect rows_on(list, ["2027-03-28,02", "2027-10-31,01"]) == """
    2027-03-28,02:00,0,dimming (for the skipped 01:30)
    2027-10-31,01:30,0,dimming (UTC+01:00)
    """
}

test "Lord Howe's clock rules and its list of dates name the same kind of day" with scenarios {
  set_time_limit(120s)
  list = list_for(
    "--year 2027 --latitude -31.55 --longitude 159.08 --on -4 --off -4 --utc-offset +10:30"
      + " --dst-start ' FIRST  sunday October 2:00 ' --dst-end 'first Sun Apr 02:00' --dst-shift 30"
      + " --dim '01:45-02:15=50 in first Sat Apr,first Sat Oct,second Sun Aug,third Sun Aug,"
      + "fourth Sun Aug,last Sun Aug'"
  )

  expect list.lines().size == 744
  expect list.lines().filter(line => line.contains("dimming")).join("\n") == """
    2027-04-04,01:45,50,dimming (UTC+11:00)
    2027-04-04,02:15,100,dimming
    2027-08-09,01:45,50,dimming
    2027-08-09,02:15,100,dimming
    2027-08-16,01:45,50,dimming
    2027-08-16,02:15,100,dimming
    2027-08-23,01:45,50,dimming
    2027-08-23,02:15,100,dimming
    2027-08-30,01:45,50,dimming
    2027-08-30,02:15,100,dimming
    2027-10-03,01:45,50,dimming
    2027-10-03,02:30,100,dimming (for the skipped 02:15)
    """
}

// It's always dark here, so that only the clock matters.
const cave = "--year 2027 --latitude 50 --longitude 0 --on 90 --utc-offset +00:00"

test "a repeated time has its offset as a remark, and the minutes on either side don't"
    with scenarios {
  set_time_limit(120s)
  list = list_for(
    "{cave} --dst-start '1 Apr 01:00' --dst-end '1 Oct 02:00'"
      + " --dim 00:59-02:00=50 --dim 01:00-01:59=0",
    warned: ["2027-04-01"],
  )

  expect rows_on(list, ["2027-10-01"]) == """
    2027-10-01,00:59,50,dimming
    2027-10-01,01:00,0,dimming (UTC+01:00)
    2027-10-01,01:59,50,dimming (UTC+01:00)
    2027-10-01,02:00,100,dimming
    """
}

test "a year whose midnight is skipped starts at the jump, with each skipped event" with scenarios {
  set_time_limit(120s)
  list = list_for(
    "{cave} --dst-start '31 Dec 23:30' --dst-end '1 Jun 02:00' --dim 23:45-00:15=0",
    warned: ["2027-01-01"],
  )
  expect rows_on(list, ["2026-12-31", "2027-01-01", "2027-12-31", "2028-01-01"]) == """
    2027-01-01,00:30,100,start
    2027-01-01,00:30,0,dimming (for the skipped 23:45)
    2027-01-01,00:30,100,dimming (for the skipped 00:15)
    2027-01-01,23:45,0,dimming
    2027-12-31,00:15,100,dimming
    """
}

test "a time that's repeated across New Year has its remark at both ends of the year"
    with scenarios {
  set_time_limit(120s)
  list = list_for("{cave} --dst-start '1 Jun 02:00' --dst-end '1 Jan 00:30' --dim 23:45-05:00=50")
  expect rows_on(list, ["2026-12-31", "2027-01-01", "2027-12-31", "2028-01-01"]) == """
    2027-01-01,00:00,50,start (UTC+01:00)
    2027-01-01,05:00,100,dimming
    2027-01-01,23:45,50,dimming
    2027-12-31,05:00,100,dimming
    2027-12-31,23:45,50,dimming (UTC+01:00)
    """
}

test "warnings are in the order in which their dates come up, even if that's backward"
    with scenarios {
  set_time_limit(120s)
  list = list_for(
    "--year 2027 --latitude 0 --longitude -90 --on -4 --utc-offset +00:00 --dim 00:00-00:10=0"
      + " --dst-start '1 Jun 12:00' --dst-end '1 Jan 00:30' --dst-shift 900",
    warned: ["2027-01-01", "2026-12-31"],
  )

  expect list.lines()[1..5].map(line => "{line[..16]}")
    == ["2027-01-01,00:00", "2027-01-01,00:00", "2027-01-01,00:10", "2026-12-31,11:46"]
}

test "a list has a warning just when sorting or merging would change it, however clocks change"
    with scenarios {
  set_time_limit(120s)
  (start, end) = each(
    ("1 Apr 22:00", "1 Oct 10:00"),
    ("1 Apr 05:00", "1 Oct 00:30"),
    ("1 Jun 12:00", "1 Jan 00:30"),
    ("31 Dec 23:30", "1 Jun 19:00"),
  )

  periods = each("", "--dim 00:00-00:10=0 --dim 23:45-04:00=50")
  ran = successful_run(
    "--year 2027 --latitude 0 --longitude 0 --on -4 --utc-offset +00:00 --csv {periods}"
      + " --dst-start '{start}' --dst-end '{end}' --dst-shift {each(60, 900)}"
  )

  check_warnings(ran.stdout, ran.stderr)
}
