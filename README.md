# lamps

This command is for a town's lighting engineer, who needs a year of switching times for the
streetlights. It works out when the lamps go on and off from the sun's position, and when they dim
from the local clock, including daylight saving. It prints a calendar, or a list for a spreadsheet.

## Making a calendar

These commands build the program and print London's calendar for 2027. The lamps go on as the sun
sinks 4 degrees below the horizon, and off as it rises to 3 below. They're at half power from 23:00
until 05:00, and at 30% from 01:30 until 04:00.

    stet build
    tmp/main --year 2027 --latitude 51.5 --longitude -0.13 --on -4 --off -3 \
      --utc-offset +00:00 --dst-start 'last Sun Mar 01:00' --dst-end 'last Sun Oct 02:00' \
      --dim 23:00-05:00=50 --dim 01:30-04:00=30

The calendar has a heading that repeats the settings, a table for each month, and the hours lit for
each day, month and year. These are some of its lines:

    Date            Offset      Lit  Begins  Events
    2027-01-01 Fri  +00:00   15h22m     50%  01:30 down to 30%, 04:00 up to 50%, 05:00 up to 100%, 07:49 off, 16:27 on at 100%, 23:00 down to 50%
    2027-03-28 Sun  changes   9h45m     50%  02:00+01:00 down to 30% (for the skipped 01:30), 04:00+01:00 up to 50%, 05:00+01:00 up to 100%, 06:32+01:00 off, 19:47+01:00 on at 100%, 23:00+01:00 down to 50%
    2027-06-21 Mon  +01:00    6h34m     50%  01:30 down to 30%, 04:00 up to 50%, 04:24 off, 21:50 on at 100%, 23:00 down to 50%
    Lit in 2027: 4042h12m

*Lit* is real time at any power above 0, and *Begins* is the power carried over from the day before.
*Offset* is from universal time. On a day when it changes, every time carries its own. Near
a pole, a row may say `on all day` or `off all day`.

Only changes of power are listed. So a period's start or end isn't, if the sun has the lamps off or
a lower power is in force. If the sun switches the lamps in the same minute, only that is listed.

On this page it's *dark* while the sun calls for lamps, and otherwise it's *light*. A *night* runs
by the clock from noon to noon, whatever the sun does.

## Options

| Option | Meaning |
|-|-|
| `--year` | From 1800 to 2200. |
| `--latitude`, `--longitude` | In degrees, negative for south and west. |
| `--on` | Lamps go on as the sun sinks below this elevation. Sunset is -0.833, and civil dusk is -6. |
| `--off` | Lamps go off as the sun rises to this one. It defaults to `--on`, and may be higher or lower. |
| `--utc-offset` | The offset of standard time, such as `+05:30` or `-03:00`. |
| `--dst-start`, `--dst-end` | When clocks go forward and back, if they do: `first`, `second`, `third`, `fourth` or `last` with a weekday, as in `'last Sun Mar 02:00'`, or a date, as in `'21 Mar 24:00'`. Names are in full or in three letters. The time is what clocks show just before the change. |
| `--dst-shift` | How many minutes they move. The default is 60. |
| `--dim` | A daily period in clock time, and its whole percentage of full power. Midnight is 00:00 as a start, and 00:00 or 24:00 as an end. It may be repeated, and **where periods overlap, the lowest power wins.** At 0 the lamps are off. It may be followed by `on`, `in` and `except`, as below. |
| `--undimmed` | The dates of nights during which no period is in force, such as `'24 Dec,31 Dec'`. It may be repeated. |
| `--csv` | Prints a list of the events in place of the calendar, as below. It takes no value. |

When clocks change, a dimming event happens as soon as the clock has reached or passed its time: on
the first pass through a repeated hour, or at the jump over a skipped one.

The exit code is 2 for a mistake in the options, and 3 if the calendar couldn't be written. If a
`--dim` or `--undimmed` is refused, the message quotes its whole value, or the first on the command
line if several are wrong. Control characters and invalid bytes are escaped, as in `\x0a` and
`\x{ff}`, so it's always one line.

## Dimming on chosen nights

A night runs by the clock from 12:00 on its date until 12:00 the next day, so **the small hours
belong to the night before.** Saturday's 01:00 is in Friday's night, and 1 January begins in the
night of 31 December. If any period has a clause, or there's an `--undimmed`, the calendar's heading
says how nights run.

A period may be followed by `on WEEKDAYS`, `in DATES` and `except DATES`, each at most once and in
that order. It's in force only during nights that match its `on` and its `in`, where given, and
don't match its `except`. This town switches off in winter, later at weekends, and is undimmed on
three holidays:

    --dim '00:30-05:00=0 on Sun-Thu in 1 Oct-31 Mar except 26 Dec' \
    --dim '01:30-05:00=0 on Fri,Sat in 1 Oct-31 Mar' \
    --undimmed '24 Dec,31 Dec,last Sat Aug'

- WEEKDAYS has items such as `Fri` and `Sun-Thu`.
- DATES has items such as `24 Dec`, `1 Oct-31 Mar` and `last Sat Aug` (`first` to `fourth`, or
  `last`). That last form can't be an end of a range. Dates hold in every year.
- Items are separated by commas, and may overlap or repeat. Spaces may surround commas and hyphens.
  Words may be in any case, and names in full or in three letters.
- A range includes both ends, and wraps round the week or year if its end comes first. With equal
  ends it's one night.
- `29 Feb` matches nothing in a common year, so then `1 Dec-29 Feb` ends with 28 February, and
  `29 Feb-5 Mar` begins with 1 March.

A period that spans noon is in force only for the part that's in a chosen night, so
`00:00-24:00=70 on Fri` lasts from Friday noon until Saturday noon. When clocks change, an event
goes by the night of the time that it was due.

## A list for a spreadsheet

With `--csv`, there's a header, a `start` row with the power carried over as the year begins, and
then a row for each of the calendar's events. These are some of London's:

    date,time,power,note
    2027-01-01,00:00,50,start
    2027-01-01,01:30,30,dimming
    2027-03-28,02:00,30,dimming (for the skipped 01:30)
    2027-03-28,06:32,0,sun
    2027-10-31,01:30,30,dimming (UTC+01:00)

- `date` and `time` are what the local clock shows, with no offset.
- `power` is the whole percentage from then on. Off is `0`.
- `note` is `sun` if the sun switched the lamps, and `dimming` for a dimming event, even one to or
  from 0. Any remark follows in brackets. No field holds a comma or needs quotes.

**When clocks go back, they show some times twice, and only the note says which is meant.** Any row
at such a time has its offset from universal time as a remark. Above, `(UTC+01:00)` is the first
01:30, and `(UTC+00:00)` would be the second.

Rows are in the order in which they happen. So the time can go back with the clocks, and where rows
share a minute, the last one's power holds. **Sorting or merging such a list can burn lamps all day
or leave a street unlit.** If a row's date and time aren't later than those of the row before,
there's a warning on standard error, with that row's date:

    lamps: warning: a time on 2027-10-31 repeats or goes back, so keep every row in the order listed

Each such date gets one line, in the order in which they first come up, and the exit code is still
0. The `start` row counts too, so an event in the year's first minute brings a warning. A list with
no warning is in strictly rising order of date and time, and is safe to sort. A calendar has no
warning.

## Limits of the sun's position

It comes from the low-accuracy method in Meeus's *Astronomical Algorithms*, which is good to about
0.01 degrees. That's seconds in most places, but can be many minutes where the sun only grazes a
threshold, and half an hour or more at a pole. Elevations are of the sun's center over a level
horizon, with no allowance for refraction, hills or weather. Times are rounded to the nearest
minute, so a crossing that's undone within a minute may not be listed.

If `--on` and `--off` differ, a graze of one can be worth hours, since it decides whether the other
takes effect. At 61 north and 25 east with `--off -2`, 10 June 2027 is lit for 2h16m with
`--on -6.02`, and not at all with `--on -6.03`.

**With `--on` above `--off`, dusk or dawn can jump by hours from one day to the next,** even south
of the Arctic Circle. A sun that turns back between the two switches the lamps back as it recrosses
the same one, and the heading says so. With `--on -2 --off -6`, it reads:

    On       as the sun's center sinks below -2 degrees, or below -6 if it hasn't risen to -2
    Off      as it rises to -6 degrees, or to -2 if it hasn't sunk below -6

Trondheim's lamps (63.43 north, 10.39 east) then go off at 00:34 standard time on 23 May 2027, and
at 02:27 on 24 May. Tromsø's (69.65 north, 18.96 east) are off from 09:31 to 13:53 on 21 December,
though the sun never reaches -2.

## Limits of the clock rules

A rule such as Israel's, the Friday before March's last Sunday, has to be given as that year's date.
`last Fri Mar` is right for 2027, but a week late in 2028, which needs `24 Mar`.

## What's proved and what's tested

**It's proved that, for the settings that were read, the year's events give the right power in every
minute:** none while it's light, and while it's dark the lowest among the periods in force, or else
full power. No event is invented, lost or listed twice, even when clocks change. Each event's
printed time names just one instant, and each lit minute is counted once. The proofs hold for any
run that finishes.

**The sun's position, reading the options and most of the printed text are only tested,** and so is
the absence of crashes. The tests read back whole printed years, from pole to pole, and compare them
minute by minute with the plain model in src/model.tests. It takes its clock from the tz database
and chooses nights in its own way, but shares the formula for the sun. Each of those years' lists is
compared with its printed calendar and the tz database.

`stet prove` checks the proofs, and `stet test --scripts` runs the tests.

### What's proved, in detail

- **The clock** takes each daylight saving rule's offset on the day and at the time that it names,
  in the year and the ones before and after, and changes at no other time. Rules that have been read
  are refused just when they're incomplete, put the clocks 24 hours or more ahead of universal time,
  or make two changes less than a day apart in those three years.
- **Every date** is there once. Its day lasts from when the clock first reaches its midnight until
  it first reaches the next, and begins at the power at which the last one ended. Its minutes lit
  are those in which its events leave the power above 0.
- **The sun** is taken in the middle of each minute. It's dark whenever the sun is below both `--on`
  and `--off`, and never when it's above both. Between them, it gets dark only as the sun sinks past
  `--on`, and light only as it rises to `--off`. The sun is followed from three days before the
  year, and if it's between them then, its last crossing in the 366 days before decides.
- **A period** is in force just when the clock is within its times, on a night that its clauses
  choose and that isn't undimmed. When clocks go back, the latest time yet shown counts. A list
  matches just the nights that its items name. Dimming changes only at noon or at a period's own
  start or end, so it carries across midnight unbroken.
- **The events** are in order, within each day and over the year. Each changes the power, and comes
  from dusk, dawn or a change in dimming while it's dark. Each such change is listed once, when the
  clock first reaches or passes its time, except that the minute of dusk or dawn has only the sun's
  event, if any. A time with no date or offset of its own is read with its row's.
- **The `--csv` list** has the instant and power of the calendar's start, and then those of its
  events, each once and in order. A row's date and time are what the clock shows, and with any
  offset in its remark they fit no other instant. The dates to warn of are just those of the rows
  that aren't later than the row before, each once, so there are none just when the rows strictly
  rise.

### What's only tested, in detail

- The sun's position is compared with published examples, and to 0.02 degrees with the Astronomical
  Almanac's formulas from 1800 to 2200.
- The tests cover reading the options, including clauses and lists, and the wording of refusals.
  They compare daylight saving rules with the tz database, and check that one year's calendar runs
  into the next when the clocks change around New Year.
- They check that the calendar and the list are made from the settings that were read, and that all
  of their days, events and warnings get printed.
- In the calendar, they check the heading, the totals, the other columns, each event's power and
  wording, the time in "for the skipped 01:30", and that the offset beside a time is the local one.
- In the list, they check the header, whether a note says `sun` or `dimming`, the remark on a
  skipped time, that only repeated times have an offset, and the warnings' wording and order.
