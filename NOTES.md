# Notes

## Open questions about the spec
None.

## Rules that must always hold
1. Every date has exactly one cell, under the right weekday, including leap days.
2. Equal totals always share a color, and a larger total is never lighter.
3. A day with no data looks different from a day with zero.
4. Each event counts once, exactly, toward the day that my own clock says it belongs to.
5. No other grouping into that many classes has less spread.
6. The outlined streak is really the longest, and a marked record really beat every day before it.
7. The picture is never saved over an input that's named, or redirected to standard input.
8. A file that holds something other than a picture is never replaced.
9. Events are refused for their span just when they'd need more than 100 bands, in whatever order the
   rows come.

## Other rules
- Column names ignore case and spaces around them. Other columns and blank rows are ignored.
- A column that's read can't be named twice, and every row has as many cells as the header.
- A blank amount is an error, and not a zero. So is a file with no events.
- A leap second belongs to the minute that it ends, and 24:00 is the next date's 00:00.
- Instants are compared to the nanosecond, and two rows of the clock table can't have the same one.
- Zero is classed and colored like any other total. Days with no data are in no class.
- One set of classes covers all the years, and streaks and records carry on from year to year.
- Years are drawn whole, oldest first, including any in between that have no events.
- The first day above zero is a record, and a single day can be the longest streak.
- A streak is a run of days whose totals are all above zero, so a zero, a negative total or a day
  with no data ends it.
- A date that the clocks skip, as Samoa's did 2011-12-30, has a cell with no data, and ends a streak.
- A record is a total that's above zero and beats every earlier day's. Matching one doesn't set one.
- Spread is the sum of each day's squared distance from its class's mean, as in Jenks's natural
  breaks. A total counts once for each day that has it.
- If clocks go back across the start of the day, the wall clock decides. The repeated minutes return
  to the day before, so a later event can land on an earlier day.
- The limit on a day's total applies after each row, so 9e12, 9e12 and -9e12 are refused in that
  order, and accepted in another.
- `--out` is judged again just before the save, in case it was filled while the events were read.
  It isn't locked, so another program's write during the save itself can still be lost.
- An empty file is replaced even if it can't be read, since its size tells.
- A link to where standard output or standard error goes, as /dev/stdout is, adds the picture to that
  stream, whatever its file holds. Another descriptor, such as /dev/fd/3, can't be written unless its
  file is empty (exit code 3).
