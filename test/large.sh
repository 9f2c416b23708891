#!/bin/sh
# A million events over a century, in which nearly every day has a different total.
set -eu

awk 'BEGIN {
  print "time,amount"
  for (i = 0; i < 1000000; i++)
    printf "%d-%02d-%02dT%02d:30:00Z,%d.%02d\n",
      1950 + i % 100, 1 + int(i / 100) % 12, 1 + int(i / 1200) % 28, 6 + i % 11, i * 7919 % 10007, i % 97
}' > events.csv
printf 'from,offset\n1949-01-01T00:00Z,+01:00\n2000-01-01T00:00Z,-03:30\n' > clocks.csv

"$PROGRAM" events.csv --clocks clocks.csv --classes 9 --out century.svg

# The years 1950 to 2049 have 25 leap days, and the events cover 28 days of each month.
test "$(grep -c '^<rect class="day' century.svg)" = 36525
test "$(grep -c '^<rect class="day"' century.svg)" = 33600
test "$(grep '^<rect class="day"' century.svg | grep -o 'fill="#[0-9a-f]*"' | sort -u | wc -l)" -eq 9

# Every event's hour keeps it on its own date, so awk can total the days too, in cents.
awk -F '[T,.]' 'NR > 1 { cents[$1] += $3 * 100 + $4 }
  END { for (day in cents) printf "%s %d\n", day, cents[day] }' events.csv | sort > expected
sed -n 's/^<rect class="day" .*<title>... \([0-9-]*\): \([0-9,.]*\)<.*/\1 \2/p' century.svg | tr -d , |
  awk '{ printf "%s %.0f\n", $1, $2 * 100 }' > drawn
cmp expected drawn

# 200,000 overlapping holidays, each thousands of years long, give every day up to 1999 off.
awk 'BEGIN {
  print "from,to"
  for (i = 0; i < 200000; i++) printf "%04d-01-01,1999-12-%02d\n", i % 1999, 1 + i % 31
}' > holidays.csv
"$PROGRAM" events.csv --classes 9 --goal 150000 --off sat,sun --holidays holidays.csv \
  --summary --out goals.svg > summary

test "$(grep -c '^19..: .* missed 0,' summary)" = 50
test "$(grep -c '^20..: .* missed [1-9]' summary)" = 50

# The goal and the days off change no cell's total or color.
cells() { sed -n 's/ (day off)//; s/^\(<rect class="day.*<\/rect>\).*/\1/p' "$1"; }
cells century.svg > plain-cells
cells goals.svg | cmp - plain-cells

# Each month's total and count of met days is awk's.
awk '{ month = substr($1, 1, 7); cents[month] += $2; met[month] += $2 >= 15000000 }
  END { for (month in cents) printf "%s %.0f %d\n", month, cents[month], met[month] }' expected | sort > months
grep '^....-..:' summary | tr -d ,: | awk '{ printf "%s %.0f %d\n", $1, $3 * 100, $5 }' | cmp - months

# With all but three years left out, their days keep their totals, and have all nine colors.
"$PROGRAM" events.csv --classes 9 --goal 150000 --off sat,sun --holidays holidays.csv \
  --since 2047 --summary --out recent.svg > recent-summary

tips() { sed -n 's/^<rect class="day.*<title>\(.*\)<\/title>.*/\1/p' "$1"; }
tips recent.svg > recent-tips
tips goals.svg | grep '^... 204[7-9]-' | cmp - recent-tips
test "$(grep '^<rect class="day"' recent.svg | grep -o 'fill="#[0-9a-f]*"' | sort -u | wc -l)" -eq 9

# The streaks and the best day are still the century's.
{ echo 'Days: 2047-01-01 to 2049-12-28'; sed -n '2,4p; /^204[7-9]/p' summary; } | cmp - recent-summary

# Each of the million events gets a note of two lines, and then two ditto marks follow them all.
awk 'NR == 1 { print $0 ",note" } NR > 1 { print $0 ",\"Bought\neggs, milk, bread\"" }' events.csv > noted.csv
"$PROGRAM" noted.csv --clocks clocks.csv --classes 9 | cmp - century.svg
printf '2024-03-02,6,"\n2024-03-03,7,"\n' >> noted.csv
"$PROGRAM" noted.csv 2>&1 | grep -q 'line 2000002: a quoted cell seems to hold another row'
