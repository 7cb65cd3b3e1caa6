# Reviews

## 2027-01-07, at 9e50fd8 (after `--csv`)

**No bug found.**

### Tried

- 500 random settings, each as a calendar and with `--csv`, against a separate minute-by-minute
  model. They covered both poles, 1800 to 2200, either threshold higher, clock shifts of up to
  1439 minutes at midnight, noon and New Year, and periods with clauses and undimmed nights. The 78
  with impossible clock rules were refused. In the rest, the events, notes, hours lit, totals and
  the heading's changes of clocks agreed, apart from times where the two formulas for the sun
  differ by under 0.01 degrees.
- About 50 odd or malformed arguments, such as `nan`, huge numbers, empty values, bytes that aren't
  UTF-8, clauses out of order and `--csv=true`. Each was read as meant, or refused with exit code 2
  and no output.
- A closed and a full output (exit code 3), another `TZ` and locale, the 14 given cases, and
  README.md's rows. 1,464 periods with clauses took 7 seconds.

### For the owner to decide

These are documented, so they aren't bugs, but they could hurt. The worst is first.

1. **A `--csv` timetable that's sorted by time can leave lamps burning all day.** This belongs to
   the open question in NOTES.md. At Troll station,

       --year 2027 --latitude -72.01 --longitude 2.53 --on -2 --utc-offset +00:00
       --dst-start 'last Sun Mar 01:00' --dst-end 'last Sun Oct 03:00' --dst-shift 120
       --dim 02:30-05:00=50 --csv

   gives these rows, which are right and in the order in which they happen:

       2027-10-31,02:30,50,dimming (UTC+02:00)
       2027-10-31,01:25,0,sun (UTC+00:00)
       2027-10-31,21:50,100,sun

   A spreadsheet or controller that orders them by date and time switches off at 01:25, and then on
   at 50% from 02:30 until dusk. Only the notes, and a warning in README.md, say otherwise.
2. **Two `--csv` rows can have the same date and time, and opposite powers.** README.md's Tromsø
   with only `--dim 02:10-02:40=0` has `2027-03-28,03:00,0` and then `2027-03-28,03:00,100`. A
   controller that keeps just the first leaves the street dark until dawn. Should a change that lasts
   no time be in the list? The ticket asks for every event, so today it is.
3. **`--undimmed '1 Jan'` doesn't cover the small hours of 1 January,** which are in the night of
   31 December. In Tromsø with `--dim 00:30-05:00=0`, the street goes dark at 00:30 on New Year's
   Day and stays lit on the 2nd. The help says so, but the calendar's heading, which is what others
   will check, says only `Undimmed 1 Jan`.

The gaps that the owner has already accepted behave as NOTES.md and README.md say: Longyearbyen's
dusk jumps from 15:25 to 12:42, a graze is worth 2h16m, rules that trade places put January on
daylight saving, and the North Pole's 2013 can begin off after 2012 ends lit. Clauses that leave a
period no night dim nothing, with no warning.
