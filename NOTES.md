# Notes

## Open questions about the spec
- **What is a streak?** The spec doesn't say. Here it's a run of days whose totals are all above
  zero, so a zero, a negative total or a day with no data ends it.
- **What is a record day?** Here it's a day whose total is above zero and beats every earlier day's.
  Matching a record doesn't set one.
- **What is spread?** Here it's the sum of each day's squared distance from its class's mean, as in
  Jenks's natural breaks. A total counts once for each day that has it.
- **What if clocks go back across the start of the day?** The wall clock decides, so the repeated
  minutes return to the day before, and a later event can land on an earlier day.

## Rules that must always hold
1. Every date has exactly one cell, under the right weekday, including leap days.
2. Equal totals always share a color, and a larger total is never lighter.
3. A day with no data looks different from a day with zero.
4. Each event counts once, exactly, toward the day that my own clock says it belongs to.
5. No other grouping into that many classes has less spread.
6. The outlined streak is really the longest, and a marked record really beat every day before it.

## Other rules
- Column names ignore case and spaces around them. Other columns and blank rows are ignored.
- A column that's read can't be named twice, and every row has as many cells as the header.
- A blank amount is an error, and not a zero. So is a file with no events.
- A leap second belongs to the minute that it ends, and 24:00 is the next date's 00:00.
- Two rows of the clock table can't have the same instant.
- Zero is classed and colored like any other total. Days with no data are in no class.
- One set of classes covers all the years, and streaks and records carry on from year to year.
- Years are drawn whole, oldest first, including any in between that have no events.
- The first day above zero is a record, and a single day can be the longest streak.
