# Notes

## Open questions about the spec

None.

## Rules that must always hold

1. The street is never left dark at night unless I asked for that, and lamps never burn by day.
2. No time is invented. While the sun crosses no threshold, it switches nothing.
3. Dimming never lights a lamp that should be off.
4. Dimming carries across midnight unbroken.
5. When clocks change, an event in the repeated or skipped hour happens exactly once.
6. Every printed time names exactly one instant.
7. The hours lit are what I'd get by following the events, with no minute lost or counted twice.
8. A period dims on every night that I chose for it, and on no other. On an undimmed night, lamps
   are at full power whenever the sun calls for them.
9. A night is never split at midnight, even at the end of a week, season or year, or when clocks
   change.
10. The `--csv` list has the calendar's events, each once and in the order in which they happen, and
    no others.
11. A list with no warning has its rows in strictly rising order of date and time, so I can sort it
    safely. A list that's in that order has no warning.

## Other rules

- There's one elevation for on and one for off, which defaults to the one for on.
- Between two different elevations, lamps stay as the last crossing left them. If they go on at a
  higher sun than they go off, and the sun turns back between the two, they switch back as it
  recrosses the same elevation. Such settings are accepted, though dusk or dawn can then jump.
- Thresholds that the sun stays between for over a year are accepted, and then a year may not begin
  as the last one ended. At the North Pole with `--on -23.437 --off 30`, 2012 ends lit and 2013
  begins off, with no event. It takes thresholds over 46 degrees apart.
- An event in a repeated or skipped hour happens as soon as the clock has reached or passed its
  time. So a dimming period that's wholly skipped is listed, start and end, but lasts no time. A
  skipped gap between two periods at 0% is likewise listed as on and then off in the same minute.
- A day begins when the clock first reaches or passes its midnight. If clocks then go back across
  midnight, the repeated time belongs to the new day, and an event in it is printed with its date.
- In the `--csv` list, a time that the clock shows twice gets its offset as a remark. That's enough
  for rule 6, so the offset has no column.
- A list's warnings come after it, even if it couldn't all be written. If standard error can't be
  written, they're lost, and the exit code doesn't change.
- The year begins as 1 January does, so the list's `start` row is later than 00:00 if clocks skip
  that midnight. If they go back across it, a row dated 31 December may follow the `start` row.
- A night likewise begins when the clock first reaches or passes its noon. If clocks then go back
  across noon, the repeated time belongs to the new night.
- Only changes of power are listed. So a dimming period's start or end isn't, if it's by day or
  under a deeper period. If the sun switches the lamps in the same minute, only that is listed.
- There's no shortest time lit, so `05:00 on at 100%, 05:01 off` is listed as it is.
- The year begins in the state that the sun left, looking back up to a year. If the sun was between
  the thresholds all that time, lamps are on if it's below the one for on.
- A dimming period can't start at 24:00, or start and end at the same time. All day is 00:00-24:00.
- Offsets, with or without daylight saving, are whole minutes and under 24 hours from universal time.
- Daylight saving rules are taken to hold in the years before and after too. So one for 29 February
  is refused, and so are rules that put two changes less than a day apart in any of the three years.
- Daylight saving rules that trade places between years are accepted, with no warning.
  `--dst-start '28 Oct 02:00' --dst-end 'last Sun Oct 03:00'` puts 2027 on daylight saving from New
  Year, because in 2026 the end came before the start. The rule that finds the clocks already at its
  offset changes nothing, and isn't listed in the heading.
- Clauses that leave a period no night, as in `in 1 May except 1 May`, are accepted.
- As in a daylight saving rule, a day may have leading zeros, and any run of white space may stand
  between words or around a list. A period can't begin with a space, or end with one if it has no
  clause.
- Any other option that's missing or can't be read is reported ahead of a wrong `--dim` or
  `--undimmed`, wherever it stands. A quoted value's own quotes and backslashes aren't escaped.
- Only `--dim` and `--undimmed` may be given more than once.
