# Notes

## Open questions about the spec
- **What is a streak?** The spec doesn't say. Here it's a run of days whose totals are all above
  zero, so a zero, a negative total or a day with no data ends it.
- **What is a record day?** Here it's a day whose total is above zero and beats every earlier day's.
  Matching a record doesn't set one.
- **What is spread?** Here it's the sum of each day's squared distance from its class's mean, as in
  Jenks's natural breaks. A total counts once for each day that has it.
- **What if clocks go back across the start of the day?** The wall clock decides, so the repeated
  minutes return to the day before, and a later event can land on an earlier day.
- **Does a date that the clocks skip end a streak?** Samoa had no 2011-12-30. Here it has a cell with
  no data, which ends a streak. The streak could instead carry on across it.
- **May `--out` replace a file that isn't a picture?** Here it may, unless it's known to be an input.
  Replacing only SVG files would also protect events that are piped in.
- **Should a stray year be refused?** Here one event typed as 0024 for 2024 adds 2,000 bands, or about
  95 MB. The span could instead be limited, or empty years left out.
- **Should only a day's final total have to fit?** Here its running total has to, so 9e12, 9e12 and
  -9e12 are refused in that order, and accepted in another. Checking only at the end would accept
  both, but an error could no longer name its line.
- **How should a very long title look?** Here it shrinks on one line, by its count of letters. So the
  widest letters, such as 48 Ws, can run off the page, and 1,600 letters shrink to nothing. It could
  instead wrap, or be refused.

## Rules that must always hold
1. Every date has exactly one cell, under the right weekday, including leap days.
2. Equal totals always share a color, and a larger total is never lighter.
3. A day with no data looks different from a day with zero.
4. Each event counts once, exactly, toward the day that my own clock says it belongs to.
5. No other grouping into that many classes has less spread.
6. The outlined streak is really the longest, and a marked record really beat every day before it.
7. The picture is never saved over an input that's named, or redirected to standard input.

## Other rules
- Column names ignore case and spaces around them. Other columns and blank rows are ignored.
- A column that's read can't be named twice, and every row has as many cells as the header.
- A blank amount is an error, and not a zero. So is a file with no events.
- A leap second belongs to the minute that it ends, and 24:00 is the next date's 00:00.
- Instants are compared to the nanosecond, and two rows of the clock table can't have the same one.
- Zero is classed and colored like any other total. Days with no data are in no class.
- One set of classes covers all the years, and streaks and records carry on from year to year.
- Years are drawn whole, oldest first, including any in between that have no events.
- The first day above zero is a record, and a single day can be the longest streak.
