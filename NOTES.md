# Notes

## Open questions about the spec

- **Is there one elevation for both on and off, or one for each?** The spec can be read either way,
  so there's one for each, and the one for off defaults to the one for on.
- **What does the sun's height call for between two different elevations?** Whatever the last
  crossing decided. If lamps go on at a higher sun than they go off, a polar sun can turn back
  between the two. Lamps then switch back as it recrosses the same elevation, since they would
  otherwise stay off through a dark night, or on through a bright day.
- **When does an event in a repeated or skipped hour happen?** As soon as the clock has reached or
  passed its time: on the first pass through a repeated hour, and at the jump over a skipped one.
  So a dimming period that's wholly skipped is listed, start and end, but lasts no time.

## Rules that must always hold

1. The street is never left dark at night unless I asked for that, and lamps never burn by day.
2. No time is invented. While the sun crosses no threshold, it switches nothing.
3. Dimming never lights a lamp that should be off.
4. Dimming carries across midnight unbroken.
5. When clocks change, an event in the repeated or skipped hour happens exactly once.
6. Every printed time names exactly one instant.
7. The hours lit are what I'd get by following the events, with no minute lost or counted twice.

## Other rules

- A day begins when the clock first reaches or passes its midnight. If clocks then go back across
  midnight, the repeated time belongs to the new day, and an event in it is printed with its date.
- Only changes of power are listed. So a dimming period's start or end isn't, if it's by day or
  under a deeper period. If the sun switches the lamps in the same minute, only that is listed.
- The year begins in the state that the sun left, looking back up to a year. If the sun was between
  the thresholds all that time, lamps are on if it's below the one for on.
- A dimming period can't start at 24:00, or start and end at the same time. All day is 00:00-24:00.
- Offsets, with or without daylight saving, are whole minutes and under 24 hours from universal time.
- Daylight saving rules are taken to hold in the years before and after too. So 29 February is
  refused, and so are rules that put two changes less than a day apart in any of the three years.
- If the two rules trade places from one year to the next, the one that finds the clocks already at
  its offset changes nothing, and isn't listed in the heading.
- Only `--dim` may be given more than once.
