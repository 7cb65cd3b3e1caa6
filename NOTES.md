# Notes

## Open questions about the spec

- **Is there one elevation for both on and off, or one for each?** The spec can be read either way,
  so there's one for each, and the one for off defaults to the one for on.
- **What does the sun's height call for between two different elevations?** Whatever the last
  crossing decided. If lamps go on at a higher sun than they go off, a polar sun can turn back
  between the two. Lamps then switch back as it recrosses the same elevation, since they would
  otherwise stay off through a dark night, or on through a bright day.
- **When does an event in a repeated or skipped hour happen?** As soon as the clock has reached or
  passed its time: on the first pass through a repeated hour, and at the jump over a skipped one.
  So a dimming period that's wholly skipped is listed, start and end, but lasts no time.

## Rules that must always hold

1. The street is never left dark at night unless I asked for that, and lamps never burn by day.
2. No time is invented. While the sun crosses no threshold, it switches nothing.
3. Dimming never lights a lamp that should be off.
4. Dimming carries across midnight unbroken.
5. When clocks change, an event in the repeated or skipped hour happens exactly once.
6. Every printed time names exactly one instant.
7. The hours lit are what I'd get by following the events, with no minute lost or counted twice.
