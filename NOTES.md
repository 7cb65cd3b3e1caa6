# Notes

## Open questions about the spec

None.

## Rules that must always hold

1. The street is never left unlit while it's dark, unless I asked for that, and lamps never burn
   while it's light.
2. No time is invented. While the sun crosses no threshold, it switches nothing.
3. Dimming never lights a lamp that should be off.
4. Midnight never breaks dimming or splits a night, even at the end of a week, season or year, or
   when clocks change.
5. When clocks change, an event in the repeated or skipped hour happens exactly once.
6. Every printed time names exactly one instant.
7. The hours lit are what I'd get by following the events, with no minute lost or counted twice.
8. A period dims on every night that I chose for it, and on no other. On an undimmed night, lamps
   are at full power whenever it's dark.
9. The `--csv` list has the calendar's events, each once and in the order in which they happen, and
   no others.
10. A list with no warning has its rows in strictly rising order of date and time, so I can sort it
    safely. A list that's in that order has no warning.

## Other rules

- If the sun has been between the thresholds for a whole year when the calendar begins, it's dark if
  the sun is below `--on`. A year may then not begin as the last one ended: at the North Pole with
  `--on -23.437 --off 30`, 2012 ends lit and 2013 begins off, with no event. It takes thresholds
  over 46 degrees apart.
- A power is listed however short a time it lasts, as in `05:00 on at 100%, 05:01 off`. A period
  that the clocks wholly skip has its start and end in the same minute, and so has a skipped gap
  between two periods at 0%.
- If clocks go back across midnight or noon, the repeated time belongs to the new day or night. An
  event that then falls on the old date is printed with it, so a row dated 31 December may follow
  the list's `start` row. If clocks skip the year's first midnight, that row is later than 00:00.
- A dimming period can't start at 24:00, or start and end at the same time. All day is 00:00-24:00.
- Clauses that leave a period no night, as in `in 1 May except 1 May`, are accepted.
- Offsets, with or without daylight saving, are whole minutes and under 24 hours from universal time.
- A daylight saving rule for 29 February is refused, since most years have no such day.
- Daylight saving rules that trade places between years are accepted, with no warning.
  `--dst-start '28 Oct 02:00' --dst-end 'last Sun Oct 03:00'` puts 2027 on daylight saving from New
  Year, because in 2026 the end came before the start. The rule that finds the clocks already at its
  offset changes nothing, and isn't listed in the heading.
- In a daylight saving rule or a list, a day may have leading zeros, and any run of white space may
  stand between or around the words. A period can't begin with a space, or end with one if it has no
  clause.
- Only `--dim` and `--undimmed` may be given more than once.
- Of several mistakes, the one reported is the first in this order, wherever it stands: any other
  option that's missing or can't be read, a wrong `--dim` or `--undimmed`, a repeated `--csv`, and
  daylight saving options that don't fit together.
- When a refusal quotes a value, the value's own quotes and backslashes aren't escaped.
- A list's warnings come after it, even if it couldn't all be written. If standard error can't be
  written, they're lost, and the exit code doesn't change.
