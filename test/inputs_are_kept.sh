#!/bin/sh
# Tries each way to hand over an input with each way to write into it, by --out or by redirecting
# what's printed. The input never changes. It runs in an empty folder.
set -eu

printf 'time,amount\n2024-02-29T18:00Z,12.5\n' > events.original
printf 'from,offset\n2024-01-01T00:00Z,+01:00\n' > clocks.original
printf 'from,to\n2024-02-29,\n' > holidays.original
{ echo 'A line that the caller skips'; cat events.original; } > prefaced.original
printf 'A mistake, which would give exit code 1 if it were read\n' > mistake.original
"$PROGRAM" events.original > picture

touch input
mkdir folder
ln -s input link
ln -s .. folder/up
ln -s /dev/stdout to-stdout

failures=0

report() {
  echo "$1 exited with $code: $(cat err)"
  failures=$((failures + 1))
}

# Runs a command, once `input` and `copy` both hold $original, `old` is a picture, and there's no
# `saved`.
run() {
  cat "$original" > input
  cat "$original" > copy
  ln -f input hard-link
  echo '<svg/>' > old
  rm -f saved
  code=0
  (eval "$1") 2> err || code=$?
}

is_kept() { cmp -s "$1" "$original"; }

expect_refusal() {
  run "$1"
  [ "$code" = 2 ] && grep -q "$2" err && is_kept input && is_kept copy && [ ! -e saved ] ||
    report "$1"
}

# --out replaces an old picture. It refuses a copy of the input, and the input itself, under any name,
# with this message.
try_saving() {
  for out in input ./input '"$PWD/input"' folder/../input folder/up/input link hard-link; do
    expect_refusal "$1 -o $out" "$2"
  done

  expect_refusal "$1 -o copy" "isn't a picture"

  run "$1 -o old"
  [ "$code" = 0 ] && cmp -s old picture && is_kept input && is_kept copy || report "$1 -o old"
}

prints_into_input='standard output is an input file'

# Printing into the input is refused, and any other file gets what a pipe would.
try_printing() {
  for options in '' --summary '--summary -o saved' '-o /dev/stdout' '-o /dev/fd/1' '-o to-stdout'; do
    for redirection in '>> input' '1<> input' '>> folder/up/input' '>> link' '1<> hard-link'; do
      expect_refusal "$1 $options $redirection" "$prints_into_input"
    done

    run "$1 $options | cat > piped"
    run "$1 $options >> copy"
    [ "$code" = 0 ] && [ -s piped ] && cat "$original" piped | cmp -s - copy && is_kept input ||
      report "$1 $options >> copy"
  done

  # These print nothing to standard output, so it doesn't matter where that goes.
  for options in '-o saved' '-o /dev/stderr 2> saved'; do
    run "$1 $options >> input"
    [ "$code" = 0 ] && grep -q '</svg>' saved && is_kept input || report "$1 $options >> input"
  done
}

# Takes what the file `input` is to hold, and a command that reads it.
try_outputs() {
  original=$1
  try_saving "$2" 'names an input file'
  try_printing "$2"
}

after_a_line() { read -r line; "$@"; }

try_outputs events.original '"$PROGRAM" input'
try_outputs events.original '"$PROGRAM" link'
try_outputs events.original '"$PROGRAM" input < copy'
try_outputs events.original '"$PROGRAM" link < copy'
try_outputs events.original '"$PROGRAM" /dev/stdin < input'
try_outputs events.original '"$PROGRAM" < input'
try_outputs events.original '"$PROGRAM" <> input'
try_outputs events.original '"$PROGRAM" <> hard-link'
try_outputs prefaced.original 'after_a_line "$PROGRAM" < input'
try_outputs clocks.original '"$PROGRAM" --clocks input < events.original'
try_outputs clocks.original '"$PROGRAM" events.original --clocks /dev/stdin < input'
try_outputs holidays.original '"$PROGRAM" --holidays input < events.original'
try_outputs holidays.original '"$PROGRAM" events.original --holidays /dev/stdin < input'
try_outputs holidays.original '"$PROGRAM" events.original --holidays input --holidays holidays.original'
try_outputs holidays.original '"$PROGRAM" events.original --holidays holidays.original --holidays input'

# A pipe hides which file the events came from. So --out only sees that it isn't a picture, and
# printing into it can't be noticed.
original=events.original
try_saving 'cat input | "$PROGRAM"' "isn't a picture"

# The refusal comes before any input is read.
original=mistake.original
expect_refusal '"$PROGRAM" input >> input' "$prints_into_input"
expect_refusal '"$PROGRAM" input --clocks copy >> input' "$prints_into_input"
expect_refusal '"$PROGRAM" missing --holidays input >> input' "$prints_into_input"

# The shell has emptied the file by now, but it's still an input.
original=/dev/null
expect_refusal '"$PROGRAM" input > input' "$prints_into_input"

# Only a regular file can be spoiled, so a device may be both, and is read.
run '"$PROGRAM" < /dev/null > /dev/null'
[ "$code" = 1 ] || report '< /dev/null > /dev/null'

[ "$failures" = 0 ] || { echo "$failures cases failed"; exit 1; }
