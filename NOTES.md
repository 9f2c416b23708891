# Notes

## Open questions about the spec
None.

## Rules that must always hold
1. Every date of a year that's drawn has exactly one cell, under the right weekday, including leap days.
2. Equal totals always share a color, and a larger total is never lighter.
3. A day with no data looks different from a day with zero.
4. Each event counts once, exactly, toward the day that my own clock says it belongs to.
5. No other grouping of the days that are drawn into that many classes has less spread.
6. The outlined streak is really the longest, and a marked record really beat every day before it.
7. Neither the picture nor the summary is ever written into one of the run's input files, whether
   it's named or redirected to standard input.
8. A file that holds something other than a picture is never replaced.
9. Events are refused for their span just when drawing them all would need more than 100 bands, in
   whatever order the rows come, and whatever `--since` leaves out.
10. No streak holds a missed day, none is longer than the outlined one, and giving more days off never
    shortens the longest.
11. The summary agrees with the picture: every date in the span is counted exactly once among the
    months, and a year is the sum of its months.
12. Goals and days off change no total, color or record. Without `--goal`, `--off` and `--holidays`,
    the picture has no trace of them, even in its style sheet.
13. Every day that's drawn has the same total as without `--since`.
14. Without `--since`, or with a year no later than the first band's, the picture and the summary are
    byte for byte the same as if there were no such option.
15. Every day off that I give counts, however I split them among options and files.
16. Every day of a threaded streak that's drawn has red showing beside its square.

## Other rules
- Column names ignore case and spaces around them. Other columns and blank rows are ignored.
- A column that's read can't be named twice, and every row has as many cells as the header.
- The rule on a row inside a quoted cell covers the header too, and comes before that row's other
  mistakes. It takes each line as it was typed, so a time may have spaces around it, but not quotes.
- A blank amount is an error, and not a zero. So is a file with no events.
- A leap second belongs to the minute that it ends, and 24:00 is the next date's 00:00.
- Instants are compared to the nanosecond, and two rows of the clock table can't have the same one.
- Zero is classed and colored like any other total. Days with no data are in no class.
- One set of classes covers all the years that are drawn. Streaks and records carry on from year to
  year, including from those that `--since` leaves out.
- With `--since`, the legend has no key for zero, an excused day, an earlier record or a thread unless
  one is drawn. It still gives the best day and the longest streak, as the summary does.
- Years are drawn whole, oldest first, including any in between that have no events.
- The first day above zero is a record, and a single day can be the longest streak.
- A day is met if its total is at least the goal, or above zero if there's no goal. A day off that
  isn't met is excused, and any other day is missed.
- A streak begins and ends on a met day, holds no missed day, and runs as far as it can. Its length is
  its count of met days.
- A date that the clocks skip, as Samoa's did 2011-12-30, has a cell with no data, so it ends a streak
  unless it's a day off.
- `--off` takes the names in lower case, with no spaces and no empty item.
- A holiday's dates can be written in any way that an event's bare date can, such as 20241224. A time
  is refused, even midnight. A file with no holidays still needs its header.
- Days off are marked throughout the years that are drawn, even before the first day with data or
  after the last. The summary counts only the dates in its span.
- The limit of 100 years applies to `--summary` too, though it may draw nothing.
- The summary writes a year with four digits, as in a date. If it can't be printed, the exit code is
  3, and a picture that was saved stays.
- A record is a total that's above zero and beats every earlier day's. Matching one doesn't set one.
- Spread is the sum of each day's squared distance from its class's mean, as in Jenks's natural
  breaks. A total counts once for each day that has it.
- If clocks go back across the start of the day, the wall clock decides. The repeated minutes return
  to the day before, so a later event can land on an earlier day.
- The limit on a day's total applies after each row, so 9e12, 9e12 and -9e12 are refused in that
  order, and accepted in another.
- `--out` is judged again just before the save, in case it was filled while the events were read.
  It isn't locked, so another program's write during the save itself can still be lost.
- An empty file is replaced even if it can't be read, since its size tells.
- A link to where standard output or standard error goes, as /dev/stdout is, adds the picture to that
  stream, whatever its file holds, unless that's an input. Another descriptor, such as /dev/fd/3, can't
  be written unless its file is empty (exit code 3).
- Error messages go to standard error wherever it leads, so `days a.csv >> a.csv 2>&1` adds its
  refusal to a.csv.
