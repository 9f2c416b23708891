# Reviews

## 2027-01-07, of e5f50d5
No bug was found.

### Tried on the built program
- 2,000 random calendars against an independent model, mixing clock tables, the starting hour, goals,
  days off, both week starts and `--since`. The summary, cells, marks, outlines, threads, class ranges
  and least spread all agreed, as did the refusals of `--since`.
- About 160 odd times, amounts, offsets, titles and CSV files, including week dates, leap seconds,
  24:00, the years 0 and 9999, the largest amounts, stray quotes and a repeated header.
- `--out` through chains of links, descriptors and /proc, filled during the read, hitting a size limit,
  and shared by eight runs at once. No data file was harmed, except as in 6 below. Its own output is
  refused as an input.
- A century of distinct totals in 9 classes took 1.3 s, and 5 million events with 500,000 clock changes
  took 4.7 s.
- Two pictures in a browser, one with 54 columns and 9 classes. No label overlapped or was cut off.

### For the owner to decide
Each of these follows README.md or NOTES.md, but could hurt a user, and exits with 0 and no warning.
1. **With `--since`, a hidden year can take the star and the outline.** This is the open question in
   NOTES.md. Give `2019-05-01,900`, `2019-05-02,1`, `2019-05-03,1`, `2024-03-01,5` and `2024-03-02,6`,
   with `--since 2024`. The band has no star, diamond or outline, though the legend has keys for the
   star and the outline. The summary says `Days: 2024-03-01 to 2024-03-02`, and then gives a longest
   streak and a best day in 2019. Should those be the best of the years that are shown?
2. **A clock table that's out of date puts events on the wrong day.** Its last row holds forever.
   sample/berlin.csv ends in October 2025, so with it `2026-07-01T22:30Z` counts toward July 1, though
   Berlin's clocks read 00:30 on July 2. Should events long after the last row get a warning?
3. **`--out` replaces any drawing that begins with `<svg`,** and not just this program's. A hand-made
   logo.svg was lost to `-o logo.svg`. Should it only replace its own pictures?
4. **A mistyped year within the 100 is drawn, and `--since` can't hide a late one.** With `2042-03-03`
   for `2024-03-03`, the summary has 240 lines, and the current streak is in 2042. Should a long gap
   get a warning?
5. **Dates that are exported as midnight move back a day under `--day-start`.** With `--day-start 4`,
   `2024-03-01 00:00:00` counts toward February 29, while `2024-03-01` stays. Should a file in which
   every time is midnight get a warning?
6. **Standard output isn't checked, so the picture can land in a data file.** `days a.csv >> a.csv`
   adds the SVG after the rows. So does `days e.csv -o link >> a.csv`, or `2>> a.csv`, if `link` leads
   to a.csv. With the rarer `1<> a.csv`, the rows are overwritten, even with `-o /dev/stdout`. Each
   takes a redirection that the user wrote. Should it refuse to print into an input?
