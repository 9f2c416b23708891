# A Year of Days

This program lets you see several years of workouts, sales or anything else that you count, at a
glance. It reads amounts with their times from a CSV file, totals each day, and draws a calendar heat
map as SVG, with your streaks and record days marked. It can also print a summary of each month.

Most of its rules on days, colors and streaks are [proved](#whats-proved). Reading the files and
drawing the picture are [only tested](#whats-only-tested).

## Drawing a picture
An events file has a header, and then a time and an amount in each row:

    time,amount
    2024-03-30T23:30Z,5.2
    2024-03-31 18:00,-1
    2024-04-01,0

There's a longer one in sample/runs.csv. From the project's top folder, build the program and draw it:

    stet build
    tmp/main sample/runs.csv --title "Kilometers run" -o tmp/runs.svg

The build names the program after src/main.stet, so these examples run it as `tmp/main`. Its own name
is `days`, which is what it calls itself in its help and its messages.

Open tmp/runs.svg in a browser, and point at a cell to see its date and total. There's a band of week
columns for every year from the first event's to the last one's. The totals are grouped into the color
classes that have the least spread, and larger totals are darker.

| Mark | Meaning |
|-|-|
| Empty frame | No data |
| Ring | A total of zero |
| Gold diamond | A record at the time: above zero, and above every earlier day |
| Gold star | The best day |
| Gray dot in a corner | An excused day off. Its tooltip ends in `(day off)` |
| Red outline | The longest streak, or the earliest if several tie |
| Red thread | Another streak of 5 met days or more |

If you name no file, the program reads standard input, and without `-o` it prints the picture:

    printf 'time,amount\n2024-02-29,3\n' | tmp/main > tmp/leap.svg

## The options
| Option | Meaning | Default |
|-|-|-|
| `EVENTS` | The events, as CSV | standard input |
| `--clocks PATH` | The table of clock changes, as CSV | each timestamp's own clock |
| `--day-start HOUR` | 0 to 23. With 4, an event at 03:59 counts toward the date before | 0 |
| `--goal AMOUNT` | The least total that meets a day. It's above zero, and written as in the events, with the same limits | any total above zero |
| `--off LIST` | The weekdays off, from `mon,tue,wed,thu,fri,sat,sun`, in any order, but not all seven | none |
| `--holidays PATH` | More days off, as CSV | none |
| `--since YEAR` | 0 to 9999. Leave out the years before this one | every year is shown |
| `--classes N` | 1 to 9 colors. There are fewer if there are fewer distinct totals | 5 |
| `--week-start NAME` | `monday` or `sunday` | `monday` |
| `--title TEXT` | The heading | A Year of Days |
| `--summary` | Print a summary in place of the picture | |
| `-o`, `--out PATH` | Where to save the picture. It can't be an input | standard output |

`--off` and `--holidays` add up if they're repeated, in any order, so `--off sat --off sun` is the same
as `--off sat,sun`. Lists that name all seven weekdays between them are refused. If any other option
is repeated, the last one counts.

A long title shrinks to stay on one line. A very long one, or one of very wide letters, may not fit.

## Events and their days
Every file that the program reads is CSV with a header, and its rows may be in any order. An event's
time is in ISO 8601. Amounts are exact, with up to 6 decimal places. A day's total has to be within 9.2
trillion of zero after each row, so 9e12, 9e12 and -9e12 are refused in that order, and accepted in another.

A time with no offset is taken to be on your clock. One with an offset or a Z is moved to your clock if
you give a clock table, and is otherwise read as it's written. This counts the sample's runs by the
clocks of Berlin, in days that begin at 04:00:

    tmp/main sample/runs.csv --clocks sample/berlin.csv --day-start 4 -o tmp/berlin.svg

Each row of the clock table gives an instant, and your clock's offset from UTC from then on. An
event that needs the table and is before its first row is refused.

    from,offset
    2023-10-29T01:00Z,+01:00
    2024-03-31T01:00Z,+02:00

**The table's last row holds forever, and the last row of sample/berlin.csv is in October 2025.** With
that table, later summers are read in winter time, with no warning, so add a row for each later change.

**Under `--day-start 4`, a time of midnight counts toward the date before, while a bare date doesn't
move.** So `2024-03-01 00:00:00` counts toward February 29, and `2024-03-01` toward March 1. Watch for
this if your dates are exported as midnights.

## Goals, days off and streaks
Every date is one of these:
- **met**: its total is at least the goal, or above zero if there's no goal. A day off can be met.
- **excused**: a day off that isn't met, whatever its total, or with no data.
- **missed**: any other.

A streak begins and ends on a met day, holds no missed day, and runs as far as it can. Its length is
its count of met days, while its outline or thread also runs through the excused days between them.
Where a thread goes on into another week or year, red shows beyond the square, even if `--since` hides
the earlier year. The legend gives the goal. Goals and days off change no total, color or record.

Each row of a holidays file is a range of bare dates, with both ends included, and a blank `to` means one
day. Rows may overlap or lie outside the calendar, and there may be none. The clocks and the starting
hour never move these dates. A bad date, or a `to` before its `from`, is a mistake in the input.

    from,to,name
    2024-12-24,2024-12-31,Closed for Christmas
    2025-01-01,,New Year

## The summary
Say that a shop closes at weekends and aims for 500 a day, and that its sales are those in
sample/sales.csv:

    time,amount
    2024-02-27,500
    2024-02-28,600.5
    2024-02-29,650
    2024-03-01,900
    2024-03-02,20
    2024-03-04T09:00,300
    2024-03-04T15:00,400
    2024-03-05,300

It can ask for both the picture and the summary:

    tmp/main sample/sales.csv --goal 500 --off sat,sun --summary -o tmp/shop.svg

That saves the picture, and prints:

    Days: 2024-02-27 to 2024-03-05
    Longest streak: 5 days, 2024-02-27 to 2024-03-04
    Current streak: none
    Best day: 900 on 2024-03-01
    2024-02: total 1,750.5, met 3, missed 0, excused 0
    2024-03: total 1,920, met 2, missed 1, excused 2
    2024: total 3,670.5, met 5, missed 1, excused 2

Without `--out` there's just the text. With it, the text is only printed once the picture is saved.

`Days` gives the first and last days with data, and only the dates in that span are counted. Each
month that it touches has a line, and each year's line follows its last month's. One with no data says
`no data` in place of a total. Totals are exact, even beyond a day's limit. The current streak is the
one that no missed day follows, up to the span's end. Either streak, or the best day, may be `none`.

## Only the recent years
This draws and summarizes the sample from 2024 on:

    tmp/main sample/runs.csv --since 2024 --summary -o tmp/recent.svg

`--since` leaves out the bands before that year. The others are drawn, even one with no events, and
none is added. The colors are chosen from the days that are drawn, and the legend's ranges and counts
are of those days. The summary's span begins at the first day with data in that year or later. An
event's year is that of the day that it counts toward.

Streaks and records still go by all the events. A diamond marks a day that beat every earlier one,
drawn or not, and a streak that began before the first band keeps its whole length. If the best day or
the longest streak lies in the years that are left out, there's no star or no outline, but the legend
and the summary still give its dates.

Every row is still checked, and the limit of 100 years goes by all the events. If there are none in
that year or later, the exit code is 1, and nothing is printed or saved:

    tmp/main sample/runs.csv --since 2026

The sample ends in 2025, so that says:

    days: sample/runs.csv: there are no events in 2026 or later

## Printing and saving
The picture is printed, unless `--out` gives a place to save it or `--summary` takes its place.

`--out` replaces a regular file only if it's empty or its first four bytes are `<svg`. **So it replaces
any file that begins with `<svg`, even a drawing that this program didn't make.** The file's name
doesn't matter, and a link is judged by what it leads to. Any other file is refused before the inputs
are read, and left as it was. So is one that can't be read, which counts as a picture that can't be
written. Terminals, pipes, /dev/null and /dev/stdout are simply written to.

A run that would print or save into one of its inputs, under any name, is refused before the inputs are
read, and nothing is saved:

    cp sample/runs.csv tmp/a.csv
    tmp/main tmp/a.csv >> tmp/a.csv

That leaves the file as it was, and says:

    days: standard output is an input file

The program can't tell which file a pipe's events came from, and with `> tmp/a.csv` the shell would have
emptied the file already.

## Mistakes and exit codes
The program exits with 1 for a mistake in an input, 2 for a wrong option, a refused output or an input
that can't be read, and 3 if the picture or the summary can't be written.

A picture has at most 100 years, so 1925 to 2024 is drawn, and 1924 to 2024 isn't. That goes by the
days that the events count toward, whatever their amounts. A wider span is a mistake in the input,
which is reported if no single row has one:

    printf 'time,amount\n2024-03-02,5\n0224-03-01,1\n' | tmp/main

The message gives the earliest day and the latest, each with the first line that counts toward it:

    days: standard input: the events span more than 100 calendar years, from 0224-03-01 (line 3) to 2024-03-02 (line 2)

A quoted cell may run over several lines, so two stray quotes, such as ditto marks, can join their rows
into one. In all three kinds of file, a row that runs over several lines is therefore a mistake if two
of those lines, split at every comma, each have as many cells as the header, with a valid time or date
under `time` or `from`. Other notes of several lines are read, but this file is refused:

    printf 'time,amount,note\n2024-03-01,5,park\n2024-03-02,6,"\n2024-03-03,7,"\n' | tmp/main

The message gives the row's first line:

    days: standard input, line 3: a quoted cell seems to hold another row

This can't catch every stray quote. If one of the two joined rows has a mistyped date, a quoted time
or a comma in a note, the second may still be lost. To write a ditto mark safely, type `""""`.

## What's proved
The rules on days, colors, streaks and the summary are about the calendar that the program works out.
They start from times, amounts and options that have been read, and stop before anything is drawn or
written as text.

These are proved of days and totals:
- A timestamp goes to the day that the clock change in force and the starting hour give. It's refused
  only if it's before the clock table that it needs, or its day is outside the years 0 to 9999.
- Adding an amount changes that day's total by exactly that much, and no other day's. Every day's
  total reaches the calendar, which runs from the first event's year to the last one's.
- Days that span more than 100 calendar years are refused, and a shorter span never is. The refusal
  gives the earliest day and the latest.
- Every date of a year has exactly one cell, in its weekday's row, and no two share a place. The top
  row is the weekday that was asked for.
- The first year that's shown is the later of `--since` and the first event's. Leaving out years changes
  no total, streak or record, or whether a day is met, excused or missed. If `--since` is no later than
  the first event's year, the whole calendar is the same as without it.

These are proved of the colors, which are chosen from just the days that are shown and have data:
- Equal totals share a color, and a larger total is no lighter in red, green or blue. A day with no
  data has a color that no total has, including zero.
- Each class has a color of its own, and its lowest total, highest total and count of days are right.
- No other way of grouping the days into that many classes has less spread, which is the sum of each
  total's squared distance from its class's mean.
- There are as many classes as were asked for, unless every distinct total already has its own.

These are proved of streaks and records, which go by all the years, even those that `--since` leaves
out:
- Joining the `--off` lists loses no weekday and adds none, and is refused just if they name all seven.
- Each day is met, excused or missed as its total, the goal, the weekdays off and the holidays say.
- Each streak begins and ends on a met day, holds no missed day and runs as far as it can, and its
  length is its count of met days.
- The longest streak is really the longest, and the earliest if several tie. The streaks that are
  picked for threads are all the others of 5 met days or more.
- Giving more days off never shortens the longest streak.
- The goal and the days off change no total, color class or record.
- Splitting streaks at New Year loses no day and adds none, and each part records rightly whether its
  streak began earlier or ends later.
- An outline from one date of a year to another follows the lines of the grid, and encloses those
  dates' cells and no others, whichever day the week starts on.
- The records are exactly the days above zero that beat every earlier day. The best day is the first to
  reach the highest total, if that's above zero.

These are proved of the summary:
- Its span runs from the first day with data that's shown to the last. Its current streak is the one
  that no missed day follows up to the span's end, if there is one.
- Its months are the calendar's, cut to the span, and each date of the span is in exactly one. A
  month's or a year's total and counts are exactly those of its days, and a year's are the sums of its
  months'.

These are proved of the output:
- No file is written without first passing the check that it's new, empty or a picture, after the
  inputs have been read.
- Neither the picture nor the summary is printed or saved without first passing the check that it
  isn't going into an input. It's only tested that these two checks judge a file rightly, and that
  what's saved is the picture.
- With `--out`, the summary is only printed after the save has succeeded.

The proof of least spread is in src/spread.stet and src/least_spread.stet, and none of it runs.

## What's only tested
These jobs have tests, but no proofs:
- Reading the CSV files and the command line, including which weekday each name stands for, and
  noticing a row inside a quoted cell.
- Saving the picture whole or not at all.
- Telling whether an output is one of the inputs, or a file that isn't a picture, and the exit codes.
- Refusing a `--since` that's after the last event's year.
- Finding the lines of a span's earliest and latest days, and wording its message.
- Handing each row to the clock and the totals, and the options and every file's holidays to the
  calendar.
- Writing the summary as text. The tests compare it with one that's worked out from the picture.
- All of the drawing, including which years get a band and which dates it asks to have outlined. The
  tests read the SVG back, and compare these with simple models:
  - each cell's date, place, total and color, and the spread of the colors that are drawn
  - the days that each outline encloses, and that each thread, ring, dot, diamond and star is on
  - where a thread shows above and below the squares
  - where each year's band is, and the names of the years, months and weekdays
  - the legend's colors, ranges, counts and dates

No test renders the picture. The style sheet is only checked for lines that wouldn't show and fills
that would hide a color, and the width of text is an estimate.

## What's checked at run time
The program checks its other indexes and arithmetic as it runs, and what one function requires of
another, such as a year that's in the calendar. If one of those checks failed, the program would stop
there. It would write no picture, unless the failure was in the summary, which is worked out after the
save. The proofs don't rule out such a failure, and say nothing about time or memory.

## Running the proofs and the tests
`stet prove` checks the proofs, and `stet test --scripts` runs the tests. A module's tests are beside it
in src/, those of the whole command are in src/command/ by subject, and the scripts in test/ try the
built program.
