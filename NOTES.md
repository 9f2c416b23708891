# Notes

## Open questions about the spec
None.

## Rules that must always hold
1. Every date of a year that's drawn has exactly one cell, under the right weekday, including leap days.
2. Equal totals always share a color, a larger total is never lighter, and no other grouping of the days
   that are drawn into that many classes has less spread.
3. A day with no data looks different from a day with zero.
4. Each event counts once, exactly, toward the day that my own clock says it belongs to.
5. No streak holds a missed day, none is longer than the outlined one, and giving more days off never
   shortens the longest.
6. Every day of a threaded streak that's drawn has red showing beside its square.
7. A marked record really beat every day before it.
8. Every day off that I give counts, however I split them among options and files.
9. Goals and days off change no total, color or record.
10. `--since` changes the total of no day that's drawn, and a year no later than the first band's changes
    no byte of the picture or the summary.
11. Events are refused for their span just when drawing them all would need more than 100 bands, in
    whatever order the rows come, and whatever `--since` leaves out.
12. The summary agrees with the picture: every date in the span is counted exactly once among the
    months, and a year is the sum of its months.
13. A file that holds something other than a picture is never replaced, and neither the picture nor the
    summary is ever written into an input file, whether it's named or redirected to standard input.

## Other rules
Reading the files:
- Column names ignore case and spaces around them. Other columns and blank rows are ignored.
- A column that's read can't be named twice, and every row has as many cells as the header.
- The rule on a row inside a quoted cell covers the header too, once its columns have been found. In any
  other row, it comes before that row's other mistakes. A time may have spaces around it there.
- A blank amount is an error, and not a zero. So is a file with no events.
- A holiday's dates can be written in any way that an event's bare date can, such as 20241224. A time
  is refused, even midnight. A file with no holidays still needs its header.

Clocks:
- A leap second belongs to the minute that it ends, and 24:00 is the next date's 00:00.
- Instants are compared to the nanosecond, and two rows of the clock table can't have the same one.
- If clocks go back across the start of the day, the wall clock decides. The repeated minutes return
  to the day before, so a later event can land on an earlier day.
- A date that the clocks skip, as Samoa's did 2011-12-30, has a cell with no data, so it ends a streak
  unless it's a day off.

The picture and the summary:
- Years are drawn whole, oldest first.
- Zero is classed and colored like any other total. In the spread, a total counts once for each day
  that has it.
- A single day can be the longest streak.
- Days off are marked throughout the years that are drawn, even before the first day with data or
  after the last.
- The legend has no key for zero, an excused day, an earlier record or a thread unless one is drawn.
- The summary writes a year with four digits, as in a date.

Options and output:
- `--off` takes the names in lower case, with no spaces and no empty item.
- The limit of 100 years applies to `--summary` too, though it may draw nothing.
- If the summary can't be printed, a picture that was saved stays.
- `--out` is judged again just before the save, but it isn't locked, so another program's write during
  the save itself can still be lost.
- An empty file is replaced even if it can't be read, since its size tells.
- A link to where standard output or standard error goes, as /dev/stdout is, adds the picture to that
  stream, whatever its file holds, unless that's an input. Another descriptor, such as /dev/fd/3, can't
  be written unless its file is empty (exit code 3).
- Error messages go to standard error wherever it leads, so `tmp/main a.csv >> a.csv 2>&1` adds its
  refusal to a.csv.
