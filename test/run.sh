#!/bin/sh
# Tests the output and exit codes of the built program, $PROGRAM. It runs in an empty folder.
# Writing into an input is tried in inputs_are_kept.sh.
set -eu

# Runs a command, saves what it prints in the files out and err, and checks its exit code.
expect_exit() {
  expected_code=$1
  shift
  code=0
  "$@" > out 2> err || code=$?
  if [ "$code" != "$expected_code" ]; then
    echo "$*: expected exit code $expected_code, but got $code: $(cat err)"
    exit 1
  fi
}

expect_text() {
  grep -qF -- "$2" "$1" || { echo "expected '$2' in $1, but got: $(cat "$1")"; exit 1; }
}

printf 'time,amount\n2024-02-29T18:00Z,12.5\n' > events.csv
expect_exit 0 "$PROGRAM" events.csv
expect_text out 'Thu 2024-02-29: 12.5'
mv out printed.svg

expect_exit 0 "$PROGRAM" --out saved.svg < events.csv
cmp printed.svg saved.svg

# A stream gets the picture, even if it's redirected to a file that holds something else.
ln -s /dev/stdout to-stdout
for stream in /dev/stdout /dev/fd/1 to-stdout /dev/stderr; do
  echo 'A heading' > log
  "$PROGRAM" events.csv --out "$stream" >> log 2>&1
  { echo 'A heading'; cat printed.svg; } | cmp - log
done

# But a file that's named itself would be replaced, wherever standard output goes.
expect_exit 2 sh -c '"$PROGRAM" events.csv --out log >> log'
{ echo 'A heading'; cat printed.svg; } | cmp - log

expect_exit 0 "$PROGRAM" events.csv --out /dev/null
"$PROGRAM" events.csv --out /dev/stdout | cmp - printed.svg
mkfifo pipe
timeout 60 cmp pipe printed.svg &
expect_exit 0 timeout 60 "$PROGRAM" events.csv --out pipe
wait $!

# The summary follows the picture, and if it's lost, the exit code says so.
"$PROGRAM" events.csv --summary > summary
"$PROGRAM" events.csv --summary --out /dev/stdout > both
cat printed.svg summary | cmp - both
expect_exit 3 sh -c '"$PROGRAM" events.csv --summary --out kept.svg > /dev/full'
expect_text err "couldn't write the summary"
cmp printed.svg kept.svg
expect_exit 3 "$PROGRAM" events.csv --summary --out /dev/full
test ! -s out

# Exports write 9999-12-31 for "no date".
{ cat events.csv; echo 9999-12-31,1; } > stray.csv
expect_exit 1 "$PROGRAM" stray.csv
expect_text err 'from 2024-02-29 (line 2) to 9999-12-31 (line 3)'
test ! -s out

# The starting hour brings these within 1925 to 2024, the most that's drawn.
printf 'time,amount\n2025-01-01T03:59,1\n1925-01-01,1\n' > century.csv
: > empty
expect_exit 0 "$PROGRAM" --day-start 4 -o empty < century.csv
test ! -s out
test "$(grep -c '<g class="year"' empty)" = 100

expect_exit 2 "$PROGRAM" missing
expect_text err 'no such file or folder'

# Whatever is wrong with a path, the exit code says whether it was an input or the output.
mkdir folder
ln -s loop loop
ln -s missing/file dangling
for bad in missing/file folder saved.svg/file dangling "$(printf '%0300d' 0)" loop loop/file; do
  for out in saved.svg new.svg; do
    expect_exit 2 "$PROGRAM" "$bad" --out "$out"
    expect_exit 2 "$PROGRAM" events.csv --clocks "$bad" --out "$out"
    expect_exit 2 "$PROGRAM" events.csv --holidays "$bad" --out "$out"
  done

  expect_exit 3 "$PROGRAM" events.csv --out "$bad"
  expect_text err "couldn't write the picture"
  expect_exit 3 "$PROGRAM" --out "$bad" < events.csv
done

cmp printed.svg saved.svg
test ! -e new.svg

expect_exit 0 "$PROGRAM" --help
expect_text out usage
