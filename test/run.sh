#!/bin/sh
# Tries the built program, $PROGRAM, on the example in README.md.
set -eu
valley=$(dirname "$0")/../examples/valley.txt

printf 'ann: oak\nbo: elm\ncy: oak\ndee: ash\neve: pine\nfay: no seat\n' > expected
"$PROGRAM" solve "$valley" > solved
diff expected solved
"$PROGRAM" run "$valley" --seed 7 --loss 50 --crash 20 > simulated
diff expected simulated

# A seed replays its whole trace in another process, with one round or two.
for market in "$valley" "$(dirname "$0")/../examples/second_round.txt"; do
  for seed in 1 2 3; do
    "$PROGRAM" run "$market" --seed "$seed" --crash 20 --trace > trace
    "$PROGRAM" run "$market" --seed "$seed" --crash 20 --trace > replay
    grep -q 'makes its offers final' trace
    cmp trace replay
  done
done

code=0
"$PROGRAM" solve missing 2> err || code=$?
test "$code" = 2
grep -q 'no such file or folder' err

# A placement that couldn't be written isn't reported as a success.
if [ -c /dev/full ]; then
  for command in solve run sweep; do
    code=0
    "$PROGRAM" "$command" "$valley" > /dev/full 2> err || code=$?
    test "$code" = 3
    grep -q 'the output is incomplete' err
  done
fi
