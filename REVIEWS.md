# Reviews

## 2027-01-07, at 9e50fd8 (after `--csv`)

**No bug found.**

### Tried

- 500 random settings, each as a calendar and with `--csv`, against a separate minute-by-minute
  model. They covered both poles, 1800 to 2200, either threshold higher, clock shifts of up to
  1439 minutes at midnight, noon and New Year, and periods with clauses and undimmed nights. The 78
  with impossible clock rules were refused. In the rest, the events, notes, hours lit, totals and
  the heading's changes of clocks agreed, apart from times where the two formulas for the sun
  differ by under 0.01 degrees.
- About 50 odd or malformed arguments, such as `nan`, huge numbers, empty values, bytes that aren't
  UTF-8, clauses out of order and `--csv=true`. Each was read as meant, or refused with exit code 2
  and no output.
- A closed and a full output (exit code 3), another `TZ` and locale, the 14 given cases, and
  README.md's rows. 1,464 periods with clauses took 7 seconds.

### For the owner to decide

These are documented, so they aren't bugs, but they could hurt. The worst is first.

1. **A `--csv` timetable that's sorted by time can leave lamps burning all day.** This belongs to
   the open question in NOTES.md. At Troll station,

       --year 2027 --latitude -72.01 --longitude 2.53 --on -2 --utc-offset +00:00
       --dst-start 'last Sun Mar 01:00' --dst-end 'last Sun Oct 03:00' --dst-shift 120
       --dim 02:30-05:00=50 --csv

   gives these rows, which are right and in the order in which they happen:

       2027-10-31,02:30,50,dimming (UTC+02:00)
       2027-10-31,01:25,0,sun (UTC+00:00)
       2027-10-31,21:50,100,sun

   A spreadsheet or controller that orders them by date and time switches off at 01:25, and then on
   at 50% from 02:30 until dusk. Only the notes, and a warning in README.md, say otherwise.
2. **Two `--csv` rows can have the same date and time, and opposite powers.** README.md's Tromsø
   with only `--dim 02:10-02:40=0` has `2027-03-28,03:00,0` and then `2027-03-28,03:00,100`. A
   controller that keeps just the first leaves the street dark until dawn. Should a change that lasts
   no time be in the list? The ticket asks for every event, so today it is.
3. **`--undimmed '1 Jan'` doesn't cover the small hours of 1 January,** which are in the night of
   31 December. In Tromsø with `--dim 00:30-05:00=0`, the street goes dark at 00:30 on New Year's
   Day and stays lit on the 2nd. The help says so, but the calendar's heading, which is what others
   will check, says only `Undimmed 1 Jan`.

The gaps that the owner has already accepted behave as NOTES.md and README.md say: Longyearbyen's
dusk jumps from 15:25 to 12:42, a graze is worth 2h16m, rules that trade places put January on
daylight saving, and the North Pole's 2013 can begin off after 2012 ends lit. Clauses that leave a
period no night dim nothing, with no warning.

## 2027-01-07, at cfe9ba6 (the same code, looking where the review above didn't)

**No bug found.**

### Tried

- Real clock rules: a year for each of 212 kinds of daylight saving in the tz database, differing
  in offsets or times of change, with a dimming event every half hour. Each `--csv` event and
  remark, and each time and offset in the calendar, was what the database calls for.
- The sun, against a shortened VSOP87 with nutation, parallax and the drift of universal time.
  That's 11 places from pole to pole, at sunset and civil dusk, in five years from 1800 to 2200.
  Beyond the rounding to a minute, no listed switch was off by more than 0.007 degrees. That's up to
  3 seconds below latitude 55, and 17 minutes at a pole, so README.md's limits hold.
- The tickets' promises that old output stays the same. 300 random settings gave the same calendar
  or refusal as the build from before `--csv`. The 150 with no chosen nights also matched the build
  from before those. Reversing and repeating the periods changed no list.
- 180 pairs of years at latitudes 62 to 90, north and south, with thresholds up to 43 degrees apart
  in either order. Each year began at the power at which the last one ended.
- About 60 slips that an engineer might make, such as unquoted clauses, two periods in one `--dim`,
  `24-26 Dec`, `except Fri`, `69,65`, `+0530` and pasted dashes. Each was refused or read as
  written.
- A 3 MB calendar sent to a reader that waits two minutes, a non-blocking pipe and socket, and a
  terminal, and with the program stopped and continued. It arrived whole each time. Cut short by a
  signal or a limit on file size, it never exited with 0.
- Long lists. 24 periods with 275 dates each took 3 seconds, and 10,000 undimmed dates took 8.

### For the owner to decide

None of these breaks a documented rule, so they aren't bugs, but they could hurt. The worst is
first. The three above still stand.

1. **With `--on` above `--off`, the street is unlit for hours of a day when the sun never gets up to
   `--on`.** On 21 December in Tromsø the sun peaks at about -3.1 degrees.

       --year 2027 --latitude 69.65 --longitude 18.96 --utc-offset +01:00 --on -2 --off -6

   gives `09:31 off, 13:53 on at 100%`, though the heading says that lamps go on below -2. Without
   `--off`, that day and 33 others are `on all day`, and with it none is. This is the rule that you
   accepted, but README.md's warning is about a jump, and speaks only of polar places. The jump
   also reaches south of the Arctic Circle. In Trondheim (63.43, 10.39) with the same settings,
   lamps go off at 00:34 on 23 May and at 02:27 the next day. Should the heading carry a warning?
2. **Some real clock rules can be written only as that year's date, and the nearest weekday form is
   silently wrong in some years.** Israel goes forward on the Friday before March's last Sunday.
   `--dst-start 'last Fri Mar 02:00'` is right for 2027, but a command that's reused for 2028 changes
   the clocks on 31 March and not the 24th, so a week's dusks and dawns are listed an hour early.
   `fourth Fri` is wrong in 2024. `'24 Mar 02:00'` gives the right 2028, and the heading shows the
   date that was used. Is a line in README.md wanted, or a form for such rules?
3. **A period at 0% can light the lamps for a single minute before dawn.** London with

       --year 2027 --latitude 51.5 --longitude -0.13 --on -4 --utc-offset +00:00
       --dst-start 'last Sun Mar 01:00' --dst-end 'last Sun Oct 02:00' --dim 00:30-05:00=0

   has `05:00 on at 100%, 05:01 off` on 2 August. That's what was asked for, but short burns wear
   discharge lamps. Should there be a shortest time lit?
