#!/bin/sh
# Tries each way to hand over a file with each way to print and each way to redirect. An input never
# changes, and any other file gets what a pipe would. It runs in an empty folder.
set -eu

printf 'time,amount\n2024-02-29T18:00Z,12.5\n' > events.original
printf 'from,offset\n2024-01-01T00:00Z,+01:00\n' > clocks.original
printf 'from,to\n2024-02-29,\n' > holidays.original
printf 'A mistake, which would give exit code 1 if it were read\n' > mistake.original

touch input
mkdir folder
ln input hard-link
ln -s input link
ln -s .. folder/up
ln -s /dev/stdout to-stdout

failures=0

report() {
  echo "$1 exited with $code: $(cat err)"
  failures=$((failures + 1))
}

# Runs the command with `input` and `copy` as they first were, and no saved picture.
run() {
  cat "$original" > input
  cat "$original" > copy
  rm -f saved
  code=0
  (eval "$1") 2> err || code=$?
}

expect_refusal() {
  run "$1"
  [ "$code" = 2 ] && grep -q 'standard output is an input file' err &&
    cmp -s input "$original" && [ ! -e saved ] || report "$1"
}

# The command reads the file `input`.
try_printing() {
  original=$1
  for options in '' --summary '--summary -o saved' '-o /dev/stdout' '-o /dev/fd/1' '-o to-stdout'; do
    for redirection in '>> input' '1<> input' '>> folder/up/input' '>> link' '1<> hard-link'; do
      expect_refusal "$2 $options $redirection"
    done

    run "$2 $options | cat > piped"
    run "$2 $options >> copy"
    [ "$code" = 0 ] && [ -s piped ] && cat "$original" piped | cmp -s - copy &&
      cmp -s input "$original" || report "$2 $options >> copy"
  done

  # These print nothing to standard output, so it doesn't matter where that goes.
  for options in '-o saved' '-o /dev/stderr 2> saved'; do
    run "$2 $options >> input"
    [ "$code" = 0 ] && grep -q '</svg>' saved && cmp -s input "$original" ||
      report "$2 $options >> input"
  done
}

try_printing events.original '"$PROGRAM" input'
try_printing events.original '"$PROGRAM" link < copy'
try_printing events.original '"$PROGRAM" /dev/stdin < input'
try_printing events.original '"$PROGRAM" < input'
try_printing events.original '"$PROGRAM" <> hard-link'
try_printing clocks.original '"$PROGRAM" --clocks input < events.original'
try_printing clocks.original '"$PROGRAM" events.original --clocks /dev/stdin < input'
try_printing holidays.original '"$PROGRAM" --holidays input < events.original'
try_printing holidays.original '"$PROGRAM" events.original --holidays /dev/stdin < input'
try_printing holidays.original '"$PROGRAM" events.original --holidays input --holidays holidays.original'
try_printing holidays.original '"$PROGRAM" events.original --holidays holidays.original --holidays input'

# The refusal comes before any input is read.
original=mistake.original
expect_refusal '"$PROGRAM" input >> input'
expect_refusal '"$PROGRAM" input --clocks copy >> input'
expect_refusal '"$PROGRAM" missing --holidays input >> input'

# The shell has emptied the file by now, but it's still an input.
original=/dev/null
expect_refusal '"$PROGRAM" input > input'

# Only a regular file can be spoiled, so a device may be both, and is read.
run '"$PROGRAM" < /dev/null > /dev/null'
[ "$code" = 1 ] || report '< /dev/null > /dev/null'

[ "$failures" = 0 ] || { echo "$failures cases failed"; exit 1; }
