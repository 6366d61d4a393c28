#!/bin/sh
# Runs a round among 100 districts through the built program, and replays it in another process.
set -eu

# Each district has one seat and one applicant, and the first has a second applicant, who sets off a
# chain of rejections that goes through every district and comes back to displace them.
awk 'BEGIN {
  for (d = 0; d < 100; d++) {
    print "district d" d
    print "school s" d " 1: a" (d + 99) % 100 (d == 0 ? " extra" : "") " a" d
    print "applicant a" d ": s" d " s" (d + 1) % 100
    print "a" d ": s" (d + 1) % 100 > "expected"
    if (d == 0) {
      print "applicant extra: s0"
      print "extra: no seat" > "expected"
    }
  }
}' > market

for attempt in first second; do
  "$PROGRAM" run market --seed 3 --delay 20 --calm-after 2000 > placed 2> "$attempt"
  diff expected placed
done

diff first second

# With no stormy ticks to use, the whole chain has to fit in the time that's allowed after the calm.
"$PROGRAM" run market --delay 1 --calm-after 0 > placed
diff expected placed

# If the second applicant withdraws, the second round moves everyone back to their first choice.
sed 's/^applicant extra.*/&\nwithdraw extra/' market > one_leaving
awk '$1 == "extra:" { print $0 " -> has withdrawn"; next }
  { print $0 " -> s" substr($1, 2) + 0 }' expected > moved
"$PROGRAM" run one_leaving --delay 1 --calm-after 0 > placed
diff moved placed
