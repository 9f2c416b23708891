#!/bin/sh
# Tries each way to hand over a file with each way to name the output. An output that's an input is
# refused, any other is written, and no input ever changes. It runs in an empty folder.
set -eu

printf 'time,amount\n2024-02-29T18:00Z,12.5\n' > events.original
printf 'from,offset\n2024-01-01T00:00Z,+01:00\n' > clocks.original
{ echo 'A line that the caller skips'; cat events.original; } > prefaced.original
"$PROGRAM" events.original > picture

touch input
mkdir folder
ln input hard-link
ln -s input link
ln -s .. folder/up

failures=0

# Runs the command, which reads the file `input`, once for each $out.
try_outputs() {
  original=$1
  command=$2
  for out in input ./input "$PWD/input" folder/../input folder/up/input link hard-link copy; do
    cat "$original" > input
    cat "$original" > copy
    ln -f input hard-link
    code=0
    (eval "$command") 2> err || code=$?
    if [ "$out" = copy ]; then
      [ "$code" = 0 ] && cmp -s copy picture
    else
      [ "$code" = 2 ] && grep -q 'names an input file' err
    fi && cmp -s input "$original" && continue

    echo "with out=$out, $command exited with $code: $(cat err)"
    failures=$((failures + 1))
  done
}

try_outputs events.original '"$PROGRAM" input -o "$out"'
try_outputs events.original '"$PROGRAM" link -o "$out"'
try_outputs events.original '"$PROGRAM" input -o "$out" < copy'
try_outputs events.original '"$PROGRAM" /dev/stdin -o "$out" < input'
try_outputs events.original '"$PROGRAM" -o "$out" < input'
try_outputs events.original '"$PROGRAM" -o "$out" <> input'
try_outputs prefaced.original '{ read -r line; "$PROGRAM" -o "$out"; } < input'
try_outputs clocks.original '"$PROGRAM" --clocks input -o "$out" < events.original'
try_outputs clocks.original '"$PROGRAM" events.original --clocks /dev/stdin -o "$out" < input'

[ "$failures" = 0 ] || { echo "$failures cases failed"; exit 1; }
