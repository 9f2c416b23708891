# A Year of Days

Turns timestamped amounts into a calendar heat map, as SVG. It totals each local day, groups the
totals into the color classes with the least spread, and draws a band of week columns for every
year from the first event's to the last one's.

    stet build    # writes tmp/main
    tmp/main sample/runs.csv --clocks sample/berlin.csv --day-start 4 --title "Kilometers run" -o tmp/runs.svg
    printf 'time,amount\n2024-02-29,3\n' | tmp/main > tmp/leap.svg

Open the picture in a browser, and point at a cell to see its date and total.

| Mark | Meaning |
|-|-|
| Empty frame | No data |
| Ring | A total of zero |
| Gold diamond | A record at the time: above zero, and above every earlier day |
| Gold star | The best day |
| Red outline | The longest streak of days above zero, or the earliest if several tie |
| Red thread | Another streak of 5 days or more |

| Option | Meaning | Default |
|-|-|-|
| `EVENTS` | The events, as CSV | standard input |
| `--clocks PATH` | The table of clock changes, as CSV | each timestamp's own clock |
| `--day-start HOUR` | 0 to 23. With 4, an event at 03:59 counts toward the date before | 0 |
| `--classes N` | 1 to 9 colors. There are fewer if there are fewer distinct totals | 5 |
| `--week-start NAME` | `monday` or `sunday` | `monday` |
| `--title TEXT` | The heading | A Year of Days |
| `-o`, `--out PATH` | Where to save the picture. It can't be an input | standard output |

A long title shrinks to stay on one line. A very long one, or one of very wide letters, may not fit.

`--out` replaces a regular file only if it's empty or its first four bytes are `<svg`. Its name
doesn't matter, and a link is judged by what it leads to. Any other file is refused before the inputs
are read, and left as it was. So is one that can't be read, which counts as a picture that can't be
written. Terminals, pipes, /dev/null and /dev/stdout are simply written to.

It exits with 1 for a mistake in an input, 2 for a wrong option, a refused `--out` or an input that
can't be read, and 3 if the picture can't be written.

## The inputs
Both files have a header, and their rows may be in any order. In the events, a time is in ISO 8601:

    time,amount
    2024-03-30T23:30Z,5.2
    2024-03-31 18:00,-1
    2024-04-01,0

A time with an offset or a Z is moved to your clock by the table. One without is taken to be on your
clock already. A bare date counts toward that date, whenever the day starts. Amounts are exact, with
up to 6 decimal places, and a day's running total has to stay within 9.2 trillion of zero.

A picture has at most 100 years, so 1925 to 2024 is drawn, and 1924 to 2024 isn't. That goes by the
days that the events count toward, whatever their amounts. A wider span is a mistake in the input,
which is reported if no single row has one. The message gives the earliest day and the latest, each
with the first line that counts toward it.

    days: runs.csv: the events span more than 100 calendar years, from 0224-03-01 (line 3) to 2024-03-02 (line 4)

Each row of the clock table gives an instant, and your clock's offset from UTC from then on. An
event that needs the table and is before its first row is refused.

    from,offset
    2023-10-29T01:00Z,+01:00
    2024-03-31T01:00Z,+02:00

## What's proved
These are about the calendar that the program works out. They start from times and amounts that have
been read, and stop before anything is turned into pixels or text.
- Every date of a year has exactly one cell, in its weekday's row, and no two share a place. The top
  row is the weekday that was asked for.
- A cell's color depends only on its total, and a larger total is no lighter in red, green or blue.
  A day with no data has a color that no total has, including zero.
- A timestamp goes to the day that the clock change in force and the starting hour give. It's
  refused just if it's before the clock table that it needs, or its day is outside the years 0 to 9999.
- Adding an amount changes that day's total by exactly that much, and no other day's. Every day's
  total reaches the calendar, which runs from the first event's year to the last one's.
- The days are refused for their span just if they'd need more than 100 years' bands, and the refusal
  holds the earliest day and the latest.
- Two days with data share a color just when they're in the same class. Each class's lowest total,
  highest total and count of days are true.
- No other way of dealing the days into that many classes has less spread. There are as many classes
  as were asked for, unless every distinct total already has its own.
- The longest streak is unbroken, none is longer, and none that's as long is earlier. The other
  streaks are all those of 5 days or more, at their full length.
- Splitting streaks at New Year loses no day and adds none.
- An outline from one date of a year to another follows the lines of the grid, and encloses those
  dates' cells and no others, whichever day the week starts on.
- The cells that are marked as records are exactly those above zero that beat every earlier day. The
  best day is the first to reach the highest total, if that's above zero.

The proof of least spread is in src/spread.stet and src/least_spread.stet, and none of it runs.

One thing is proved about files: the only write is the picture's save, and a path is only saved to if
it passed the check on `--out` after the inputs were read. That the check judges a file rightly is
only tested.

## What's only tested
- Reading the CSV files and the command line, and saving the picture whole or not at all.
- Refusing to save over an input or a file that isn't a picture, and the exit codes.
- Finding the lines of a span's earliest and latest days, and wording its message.
- Handing each row to the clock and the totals, and the options to the calendar.
- All of the drawing, including which dates it asks to have outlined. The tests read the SVG back, and
  compare these with simple models:
  - each cell's date, place, total and color, and the spread of the colors that are drawn
  - the days that each outline encloses, and that each thread, ring, diamond and star is on
  - where each year's band is, and the names of the years, months and weekdays
  - the legend's colors, ranges, counts and dates

No test renders the picture. The style sheet is only checked for lines that wouldn't show and fills
that would hide a color, and the width of text is an estimate.

## What's checked at run time
Other indexes and arithmetic, and what one function requires of another, such as a year that's in the
calendar. If one of those checks failed, the program would stop without writing a picture. The proofs
don't rule that out, and say nothing about time or memory.
