# Reviews

## 2027-01-07, of e5f50d5
No bug was found.

### Tried on the built program
- 2,000 random calendars against an independent model, mixing clock tables, the starting hour, goals,
  days off, both week starts and `--since`. The summary, cells, marks, outlines, threads, class ranges
  and least spread all agreed, as did the refusals of `--since`.
- About 160 odd times, amounts, offsets, titles and CSV files, including week dates, leap seconds,
  24:00, the years 0 and 9999, the largest amounts, stray quotes and a repeated header.
- `--out` through chains of links, descriptors and /proc, filled during the read, hitting a size limit,
  and shared by eight runs at once. No data file was harmed, except as in 6 below. Its own output is
  refused as an input.
- A century of distinct totals in 9 classes took 1.3 s, and 5 million events with 500,000 clock changes
  took 4.7 s.
- Two pictures in a browser, one with 54 columns and 9 classes. No label overlapped or was cut off.

### For the owner to decide
Each of these follows README.md or NOTES.md, but could hurt a user, and exits with 0 and no warning.
1. **With `--since`, a hidden year can take the star and the outline.** This is the open question in
   NOTES.md. Give `2019-05-01,900`, `2019-05-02,1`, `2019-05-03,1`, `2024-03-01,5` and `2024-03-02,6`,
   with `--since 2024`. The band has no star, diamond or outline, though the legend has keys for the
   star and the outline. The summary says `Days: 2024-03-01 to 2024-03-02`, and then gives a longest
   streak and a best day in 2019. Should those be the best of the years that are shown?
2. **A clock table that's out of date puts events on the wrong day.** Its last row holds forever.
   sample/berlin.csv ends in October 2025, so with it `2026-07-01T22:30Z` counts toward July 1, though
   Berlin's clocks read 00:30 on July 2. Should events long after the last row get a warning?
3. **`--out` replaces any drawing that begins with `<svg`,** and not just this program's. A hand-made
   logo.svg was lost to `-o logo.svg`. Should it only replace its own pictures?
4. **A mistyped year within the 100 is drawn, and `--since` can't hide a late one.** With `2042-03-03`
   for `2024-03-03`, the summary has 240 lines, and the current streak is in 2042. Should a long gap
   get a warning?
5. **Dates that are exported as midnight move back a day under `--day-start`.** With `--day-start 4`,
   `2024-03-01 00:00:00` counts toward February 29, while `2024-03-01` stays. Should a file in which
   every time is midnight get a warning?
6. **Standard output isn't checked, so the picture can land in a data file.** `days a.csv >> a.csv`
   adds the SVG after the rows. So does `days e.csv -o link >> a.csv`, or `2>> a.csv`, if `link` leads
   to a.csv. With the rarer `1<> a.csv`, the rows are overwritten, even with `-o /dev/stdout`. Each
   takes a redirection that the user wrote. Should it refuse to print into an input?

## 2027-01-07, of 6aaa899
This second review looked where the first didn't. It found one small bug, in the picture.

### Bug
1. **A streak that begins on December 31 or ends on January 1 shows no thread on that day.**

       { echo time,amount; printf '%s,1\n' 2023-06-0{1..7} 2023-12-31 2024-01-0{1..4}; } > a.csv
       { echo time,amount; printf '%s,1\n' 2023-06-0{1..7} 2023-12-{28..31} 2024-01-01 2024-03-05; } > b.csv
       tmp/main a.csv -o a.svg
       tmp/main b.csv -o b.svg
       tmp/main b.csv --since 2024 -o recent.svg

   - **The right answer:** each file has a streak of 5 days over New Year that isn't the longest, so all
     five days are visibly on a red thread. README.md gives a thread to "another streak of 5 met days or
     more", and NOTES.md says that streaks carry on from year to year. It also says that with `--since`
     the legend has no key for a thread unless one is drawn.
   - **What it did:** in Chromium, 2023-12-31 in a.svg and 2024-01-01 in b.svg look like lone days, with
     no red at all. The thread joins just the other four, and nothing shows that it goes on. recent.svg
     has the key `Streak of 5 days or more`, but no red anywhere in its band. The SVG does have a path
     for that day, such as `M9 9V9`, but each screenshot is the same, byte for byte, without it.

### Tried on the built program
- Clock tables made from all 599 real time zones, 1930 to 2028, with 306,000 events around their changes
  and the start of the day. Every day's total agreed with Python's zoneinfo.
- 400 random calendars against the build from before `--since` (30df80a). The picture and the summary
  were the same, byte for byte, without the option, with 0, and with the first band's year.
- About 60 command lines: repeated, joined and missing values, dashes, numbers in odd forms, names that
  aren't UTF-8 or have 255 bytes, and closed streams. Every Unicode character but NUL in a title gave
  valid XML.
- About 60 files and times as other programs export them. Latin-1, UTF-16, semicolons, lone CRs, Unix
  times and a row of totals are all refused.
- A terminal, sockets and slow non-blocking pipes. 150 signals around the save each left the old picture
  or the new one whole, and the next save removed the temporary file.
- 4.5 GB of events took 8 s or less, from a file or a pipe. 300,000 columns took 0.1 s.
- Five pictures in a browser, with days off, only negative totals, an empty first band and an Arabic title.

### For the owner to decide
These are beside the six above. Each exits with 0 and no warning.
1. **A repeated `--off` or `--holidays` drops the earlier one,** as NOTES.md says. With `2024-03-01,500`
   and `2024-03-04,500`, the longest streak is 1 day with `--off sat --off sun`, and 2 days with
   `--off sat,sun`. Of two holiday files, the first is ignored. Should they add up, or be refused?
2. **Two stray quotes in a column that's ignored can swallow events.** Under `time,amount,note`, give
   `2024-03-02,6,"` and `2024-03-03,7,"`, with ditto marks typed by hand. That's valid CSV for one row
   with a note of two lines, so the 7 is lost and March 3 is missed. Should a cell that holds what looks
   like a row get a warning?
3. **A file that's cut short inside its last amount is accepted.** `2024-03-02,1250` cut to
   `2024-03-02,12` counts as 12. Should a last line with no line break get a warning?
4. **The summary is lost if it's redirected to the picture's file.** `days a.csv --summary -o p.svg > p.svg`
   leaves just the picture. Should that be refused?
