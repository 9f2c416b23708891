#!/bin/sh
# Tries each way to hand over a file with each way to name the output. An old picture is replaced,
# any other file is refused, and neither an input nor its copy changes. It runs in an empty folder.
set -eu

printf 'time,amount\n2024-02-29T18:00Z,12.5\n' > events.original
printf 'from,offset\n2024-01-01T00:00Z,+01:00\n' > clocks.original
printf 'from,to\n2024-02-29,\n' > holidays.original
{ echo 'A line that the caller skips'; cat events.original; } > prefaced.original
"$PROGRAM" events.original > picture

touch input
mkdir folder
ln input hard-link
ln -s input link
ln -s .. folder/up

failures=0

# Runs the command, which reads the file `input`, once for each $out.
try_outputs() {
  original=$1
  command=$2
  refusal=${3:-names an input file}
  for out in input ./input "$PWD/input" folder/../input folder/up/input link hard-link copy old; do
    cat "$original" > input
    cat "$original" > copy
    echo '<svg/>' > old
    ln -f input hard-link
    code=0
    (eval "$command") 2> err || code=$?
    case $out in
      old) [ "$code" = 0 ] && cmp -s old picture ;;
      copy) [ "$code" = 2 ] && grep -q "isn't a picture" err ;;
      *) [ "$code" = 2 ] && grep -q "$refusal" err ;;
    esac && cmp -s input "$original" && cmp -s copy "$original" && continue

    echo "with out=$out, $command exited with $code: $(cat err)"
    failures=$((failures + 1))
  done
}

try_outputs events.original '"$PROGRAM" input -o "$out"'
try_outputs events.original '"$PROGRAM" link -o "$out"'
try_outputs events.original '"$PROGRAM" input -o "$out" < copy'
try_outputs events.original '"$PROGRAM" /dev/stdin -o "$out" < input'
try_outputs events.original '"$PROGRAM" -o "$out" < input'
try_outputs events.original '"$PROGRAM" -o "$out" <> input'
try_outputs events.original 'cat input | "$PROGRAM" -o "$out"' "isn't a picture"
try_outputs prefaced.original '{ read -r line; "$PROGRAM" -o "$out"; } < input'
try_outputs clocks.original '"$PROGRAM" --clocks input -o "$out" < events.original'
try_outputs clocks.original '"$PROGRAM" events.original --clocks /dev/stdin -o "$out" < input'
try_outputs holidays.original '"$PROGRAM" --holidays input -o "$out" < events.original'
try_outputs holidays.original '"$PROGRAM" events.original --holidays /dev/stdin -o "$out" < input'
try_outputs holidays.original '"$PROGRAM" events.original --holidays input --holidays holidays.original -o "$out"'

[ "$failures" = 0 ] || { echo "$failures cases failed"; exit 1; }
