#!/bin/sh
# Tries the built program, $PROGRAM, on the example in README.md.
set -eu
valley=$(dirname "$0")/../examples/valley.txt

printf 'ann: oak\nbo: elm\ncy: oak\ndee: ash\neve: pine\nfay: no seat\n' > expected
"$PROGRAM" solve "$valley" > solved
diff expected solved
"$PROGRAM" run "$valley" --seed 7 --loss 50 --crash 20 > simulated
diff expected simulated

# A seed that someone wrote down still replays. These traces are older than the second round.
for seed in 1 2 3; do "$PROGRAM" run "$valley" --seed "$seed" --crash 20 --trace; done > traces
test "$(cksum < traces)" = '898039756 183746'

# And these are older than `change`.
second=$(dirname "$0")/../examples/second_round.txt
for seed in 1 2 3; do "$PROGRAM" run "$second" --seed "$seed" --crash 20 --trace; done > traces
test "$(cksum < traces)" = '2412786143 248279'

code=0
"$PROGRAM" solve missing 2> err || code=$?
test "$code" = 2
grep -q 'no such file or folder' err

# A placement that couldn't be written isn't reported as a success.
if [ -c /dev/full ]; then
  for command in solve run sweep; do
    code=0
    "$PROGRAM" "$command" "$valley" > /dev/full 2> err || code=$?
    test "$code" = 3
    grep -q 'the output is incomplete' err
  done
fi
