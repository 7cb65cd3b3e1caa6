# Notes

## Open questions about the spec

- **Is there one elevation for both on and off, or one for each?** The spec can be read either way,
  so there's one for each, and the one for off defaults to the one for on.
- **What does the sun's height call for between two different elevations?** Whatever the last
  crossing decided. If lamps go on at a higher sun than they go off, a polar sun can turn back
  between the two. Lamps then switch back as it recrosses the same elevation, since they would
  otherwise stay off through a dark night, or on through a bright day. That makes dusk jump: with
  `--on -2 --off -6`, Longyearbyen's lamps go on at 15:25 on 11 February 2027 and at 12:42 the next
  day. At 89 north they're off from 9 to 12 March, and lit for 16 hours on the brighter 14th. The
  alternatives are to refuse an `--on` above `--off`, or to switch at just one of them on such days.
- **When does an event in a repeated or skipped hour happen?** As soon as the clock has reached or
  passed its time: on the first pass through a repeated hour, and at the jump over a skipped one.
  So a dimming period that's wholly skipped is listed, start and end, but lasts no time. A skipped
  gap between two periods at 0% is likewise listed as on and then off in the same minute.
- **Should daylight saving rules that trade places between years be refused?** They're accepted,
  with no warning. `--dst-start '28 Oct 02:00' --dst-end 'last Sun Oct 03:00'` puts 2027 on daylight
  saving from New Year and not from 28 October, because in 2026 the end came before the start.
- **Should thresholds that the sun stays between for over a year be refused?** They're accepted, and
  then a year may not begin as the last one ended. At the North Pole with `--on -23.437 --off 30`,
  2012 ends lit and 2013 begins off, with no event. It takes thresholds over 46 degrees apart.

## Rules that must always hold

1. The street is never left dark at night unless I asked for that, and lamps never burn by day.
2. No time is invented. While the sun crosses no threshold, it switches nothing.
3. Dimming never lights a lamp that should be off.
4. Dimming carries across midnight unbroken.
5. When clocks change, an event in the repeated or skipped hour happens exactly once.
6. Every printed time names exactly one instant.
7. The hours lit are what I'd get by following the events, with no minute lost or counted twice.

## Other rules

- A day begins when the clock first reaches or passes its midnight. If clocks then go back across
  midnight, the repeated time belongs to the new day, and an event in it is printed with its date.
- Only changes of power are listed. So a dimming period's start or end isn't, if it's by day or
  under a deeper period. If the sun switches the lamps in the same minute, only that is listed.
- The year begins in the state that the sun left, looking back up to a year. If the sun was between
  the thresholds all that time, lamps are on if it's below the one for on.
- A dimming period can't start at 24:00, or start and end at the same time. All day is 00:00-24:00.
- Offsets, with or without daylight saving, are whole minutes and under 24 hours from universal time.
- Daylight saving rules are taken to hold in the years before and after too. So 29 February is
  refused, and so are rules that put two changes less than a day apart in any of the three years.
- If the two rules trade places from one year to the next, the one that finds the clocks already at
  its offset changes nothing, and isn't listed in the heading.
- Only `--dim` may be given more than once.
