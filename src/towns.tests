// The owner's examples of calendars, each with the lines that tell the most.
import server/scenarios
import ./commands { output_of }

// The calendar has these lines, in this order.
fn expect_lines(arguments: Str, excerpt: Str) {
  wanted = excerpt.lines()
  expect output_of(arguments).lines().filter(line => wanted.has(line)) == wanted
}

test "London switches off later at weekends, and is undimmed on holidays" with scenarios {
  set_time_limit(120s)
  arguments = "--year 2027 --latitude 51.5 --longitude -0.13 --on -4 --off -3 --utc-offset +00:00"
    + " --dst-start 'last Sun Mar 01:00' --dst-end 'last Sun Oct 02:00' --dst-shift 60"
    + " --dim 22:00-06:00=50 --dim '00:30-05:00=0 on Sun-Thu except 2 May'"
    + " --dim '01:30-05:00=0 on Fri,Sat' --undimmed '24 Dec,31 Dec'"
    + " --undimmed 'last Sat Aug'"
  expect_lines(arguments, """
    Dimming  22:00-06:00=50%
             00:30-05:00=0% on Sun-Thu except 2 May
             01:30-05:00=0% on Fri,Sat
    Undimmed 24 Dec,31 Dec,last Sat Aug
    Nights   run from 12:00 on the day named until 12:00 the next day
    2027-01-01 Fri  +00:00   15h22m    100%  07:49 off, 16:27 on at 100%, 22:00 down to 50%
    2027-01-02 Sat  +00:00   11h51m     50%  01:30 off, 05:00 on at 50%, 06:00 up to 100%, 07:49 off, 16:28 on at 100%, 22:00 down to 50%
    2027-01-04 Mon  +00:00   10h49m     50%  00:30 off, 05:00 on at 50%, 06:00 up to 100%, 07:49 off, 16:30 on at 100%, 22:00 down to 50%
    2027-03-28 Sun  changes   6h45m     50%  02:00+01:00 off (for the skipped 01:30), 05:00+01:00 on at 50%, 06:00+01:00 up to 100%, 06:32+01:00 off, 19:47+01:00 on at 100%, 22:00+01:00 down to 50%
    2027-05-03 Mon  +01:00    8h24m     50%  05:14 off, 20:50 on at 100%, 22:00 down to 50%
    2027-08-28 Sat  +01:00    6h04m     50%  01:30 off, 05:00 on at 50%, 05:52 off, 20:18 on at 100%
    2027-08-29 Sun  +01:00    9h37m    100%  05:53 off, 20:16 on at 100%, 22:00 down to 50%
    2027-10-31 Sun  changes  10h10m     50%  01:30+01:00 off, 05:00+00:00 on at 50%, 06:00+00:00 up to 100%, 06:37+00:00 off, 16:57+00:00 on at 100%, 22:00+00:00 down to 50%
    2027-12-25 Sat  +00:00   15h27m    100%  07:48 off, 16:21 on at 100%, 22:00 down to 50%
    Lit in 2027: 2549h41m
    """)
}

test "Longyearbyen changes power at noon, and has no 29 February" with scenarios {
  set_time_limit(120s)
  arguments = "--year 2027 --latitude 78.22 --longitude 15.65 --on -4 --off -4 --utc-offset +01:00"
    + " --dim '00:00-24:00=70 on Fri' --dim '23:00-05:00=40 in 1 Dec-29 Feb'"
    + " --dim '01:00-03:00=0 in 29 Feb-5 Mar' --undimmed '24 Dec'"
  expect_lines(arguments, """
    Dimming  00:00-24:00=70% on Fri
             23:00-05:00=40% in 1 Dec-29 Feb
             01:00-03:00=0% in 29 Feb-5 Mar
    Undimmed 24 Dec
    Nights   run from 12:00 on the day named until 12:00 the next day
    2027-01-01 Fri  +01:00   24h00m     40%  on all day, 05:00 up to 100%, 12:00 down to 70%, 23:00 down to 40%
    2027-01-02 Sat  +01:00   24h00m     40%  on all day, 05:00 up to 70%, 12:00 up to 100%, 23:00 down to 40%
    2027-03-01 Mon  +01:00   14h17m     40%  05:00 up to 100%, 07:20 off, 17:03 on at 100%
    2027-03-02 Tue  +01:00   12h01m    100%  01:00 off, 03:00 on at 100%, 07:12 off, 17:11 on at 100%
    2027-12-24 Fri  +01:00   24h00m     40%  on all day, 05:00 up to 100%
    2027-12-25 Sat  +01:00   24h00m    100%  on all day, 23:00 down to 40%
    Lit in 2027: 3752h12m
    """)
}

test "Nuuk's Saturday night is dimmed though its start is skipped into Sunday" with scenarios {
  set_time_limit(120s)
  arguments = "--year 2027 --latitude 64.18 --longitude -51.72 --on -4 --off -4 --utc-offset -02:00"
    + " --dst-start '27 Mar 23:00' --dst-end '30 Oct 24:00' --dst-shift 60"
    + " --dim '23:30-04:00=50 on Sat'"
  expect_lines(arguments, """
    Dimming  23:30-04:00=50% on Sat
    Nights   run from 12:00 on the day named until 12:00 the next day
    2027-03-27 Sat  -02:00    9h01m    100%  06:34 off, 20:33 on at 100%
    2027-03-28 Sun  changes   9h54m    100%  00:00-01:00 down to 50% (for the skipped 23:30), 04:00-01:00 up to 100%, 07:30-01:00 off, 21:36-01:00 on at 100%
    2027-10-30 Sat  changes  15h42m    100%  09:31-01:00 off, 18:49-01:00 on at 100%, 23:30-01:00 down to 50%
    2027-10-31 Sun  -02:00   14h47m     50%  04:00 up to 100%, 08:33 off, 17:46 on at 100%
    Lit in 2027: 3619h09m
    """)
}

test "Brisbane's clauses are respelled, and match 29 February" with scenarios {
  set_time_limit(120s)
  arguments = "--year 2028 --latitude -27.47 --longitude 153.03 --on -4 --off -4"
    + " --utc-offset +10:00"
    + " --dim '23:00-05:00=60% ON friday - MON, wed-Wed in 01 december - 29 feb Except First "
    + "saturday JANUARY'"
    + " --dim '00:00-02:00=30 in 29 Feb'"
  expect_lines(arguments, """
    Dimming  23:00-05:00=60% on Fri-Mon,Wed-Wed in 1 Dec-29 Feb except first Sat Jan
             00:00-02:00=30% in 29 Feb
    Nights   run from 12:00 on the day named until 12:00 the next day
    2028-01-01 Sat  +10:00    9h36m     60%  04:39 off, 19:03 on at 100%
    2028-01-02 Sun  +10:00    9h37m    100%  04:40 off, 19:03 on at 100%, 23:00 down to 60%
    2028-02-29 Tue  +10:00   10h51m     60%  05:00 up to 100%, 05:26 off, 18:35 on at 100%
    2028-03-01 Wed  +10:00   10h52m    100%  00:00 down to 30%, 02:00 up to 100%, 05:26 off, 18:34 on at 100%
    Lit in 2028: 4168h10m
    """)
}

test "Singapore's undimmed nights span New Year" with scenarios {
  set_time_limit(120s)
  arguments = "--year 2027 --latitude 1.35 --longitude 103.82 --on -4 --off -4 --utc-offset +08:00"
    + " --dim 23:00-05:00=50 --dim 01:00-04:00=50 --undimmed '30 Dec-1 Jan'"
  expect_lines(arguments, """
    Dimming  23:00-05:00=50%, 01:00-04:00=50%
    Undimmed 30 Dec-1 Jan
    Nights   run from 12:00 on the day named until 12:00 the next day
    2027-01-01 Fri  +08:00   11h30m    100%  06:53 off, 19:23 on at 100%
    2027-01-02 Sat  +08:00   11h29m    100%  06:53 off, 19:24 on at 100%, 23:00 down to 50%
    2027-12-30 Thu  +08:00   11h30m     50%  05:00 up to 100%, 06:52 off, 19:22 on at 100%
    2027-12-31 Fri  +08:00   11h29m    100%  06:52 off, 19:23 on at 100%
    Lit in 2027: 4176h15m
    """)
}

test "Tromsø's heading gives the elevation at which lamps go on in midwinter" with scenarios {
  set_time_limit(120s)
  arguments = "--year 2027 --latitude 69.65 --longitude 18.96 --on -2 --off -6 --utc-offset +01:00"
  expect_lines(arguments, """
    On       as the sun's center sinks below -2 degrees, or below -6 if it hasn't risen to -2
    Off      as it rises to -6 degrees, or to -2 if it hasn't sunk below -6
    2027-12-21 Tue  +01:00   19h38m    100%  09:31 off, 13:53 on at 100%
    """)
}

test "Tromsø's heading says why an undimmed 1 January goes off at 00:30" with scenarios {
  set_time_limit(120s)
  arguments = "--year 2027 --latitude 69.65 --longitude 18.96 --on -2 --off -2 --utc-offset +01:00"
    + " --dim 00:30-05:00=0 --undimmed '1 Jan'"
  expect_lines(arguments, """
    Undimmed 1 Jan
    Nights   run from 12:00 on the day named until 12:00 the next day
    Clocks   UTC+01:00 all year
    2027-01-01 Fri  +01:00   19h30m    100%  00:30 off, 05:00 on at 100%
    2027-01-02 Sat  +01:00   24h00m    100%  on all day
    Lit in 2027: 2872h11m
    """)
}

test "Santiago's clocks change at 24:00, and skip the start of its dimming" with scenarios {
  set_time_limit(120s)
  arguments = "--year 2027 --latitude -33.45 --longitude -70.67 --on -0.833 --utc-offset -04:00"
    + " --dst-start 'first Sat Sep 24:00' --dst-end 'first Sat Apr 24:00' --dim 00:00-05:00=40"
  expect_lines(arguments, """
    Clocks   2027-04-04 00:00-03:00 becomes 2027-04-03 23:00-04:00
             2027-09-05 00:00-04:00 becomes 2027-09-05 01:00-03:00
    2027-01-01 Fri  -03:00    9h40m    100%  00:00 down to 40%, 05:00 up to 100%, 06:36 off, 20:56 on at 100%
    2027-04-03 Sat  changes  13h21m    100%  00:00-03:00 down to 40%, 05:00-03:00 up to 100%, 07:56-03:00 off, 19:35-03:00 on at 100%
    2027-04-04 Sun  -04:00   12h23m    100%  00:00 down to 40%, 05:00 up to 100%, 06:57 off, 18:34 on at 100%
    2027-09-05 Sun  changes  11h28m    100%  01:00-03:00 down to 40% (for the skipped 00:00), 05:00-03:00 up to 100%, 07:56-03:00 off, 19:28-03:00 on at 100%
    Lit in 2027: 4341h30m
    """)
}

test "Jerusalem's clocks go forward on a date that's given for the year" with scenarios {
  set_time_limit(120s)
  arguments = "--year 2028 --latitude 31.78 --longitude 35.22 --on -4 --off -3 --utc-offset +02:00"
    + " --dst-start '24 Mar 02:00' --dst-end 'last Sun Oct 02:00' --dst-shift 60"
  expect_lines(arguments, """
    Dimming  none
    Clocks   2028-03-24 02:00+02:00 becomes 2028-03-24 03:00+03:00
             2028-10-29 02:00+03:00 becomes 2028-10-29 01:00+02:00
    2028-03-23 Thu  +02:00   11h21m    100%  05:29 off, 18:08 on at 100%
    2028-03-24 Fri  changes  10h18m    100%  06:27+03:00 off, 19:09+03:00 on at 100%
    2028-10-29 Sun  changes  13h36m    100%  05:43+02:00 off, 17:07+02:00 on at 100%
    Lit in 2028: 4167h51m
    """)
}

test "St John's has an event with its own date, after clocks go back across midnight"
    with scenarios {
  set_time_limit(120s)
  arguments = "--year 2009 --latitude 47.56 --longitude -52.71 --on -56 --off -4"
    + " --utc-offset -03:30 --dst-start 'second Sun Mar 00:01' --dst-end 'first Sun Nov 00:01'"
    + " --dst-shift 60 --dim 23:15-00:30=50"
  expect_lines(arguments, """
    Clocks   2009-03-08 00:01-03:30 becomes 2009-03-08 01:01-02:30
             2009-11-01 00:01-02:30 becomes 2009-10-31 23:01-03:30
    2009-03-08 Sun  changes   0h00m     off  off all day
    2009-10-31 Sat  -02:30    7h09m     off  00:15 on at 50%, 00:30 up to 100%, 07:24 off
    2009-11-01 Sun  changes   8h16m     off  2009-10-31 23:08-03:30 on at 50%, 00:30-03:30 up to 100%, 06:25-03:30 off, 23:01-03:30 on at 100%, 23:15-03:30 down to 50%
    Lit in 2009: 921h17m
    """)
}

test "a town whose clock rules have traded places begins on daylight saving" with scenarios {
  set_time_limit(120s)
  arguments = "--year 2027 --latitude 50 --longitude 15 --on -4 --off -4 --utc-offset +01:00"
    + " --dst-start '28 Oct 02:00' --dst-end 'last Sun Oct 03:00' --dst-shift 60"
  expect_lines(arguments, """
    Clocks   2027-10-31 03:00+02:00 becomes 2027-10-31 02:00+01:00
    2027-01-01 Fri  +02:00   15h03m    100%  08:35 off, 17:32 on at 100%
    2027-10-28 Thu  +02:00   13h17m    100%  07:22 off, 18:05 on at 100%
    2027-10-31 Sun  changes  14h27m    100%  06:27+01:00 off, 17:00+01:00 on at 100%
    Lit in 2027: 4014h28m
    """)
}
