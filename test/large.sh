#!/bin/sh
# Runs a large round, with heavy faults, through the built program. To try another size, pass a
# number of applicants from 1,000 up, in an empty folder and with the program's path in $PROGRAM.
set -eu
applicants=${1:-20000}

# There are seats for nine applicants in ten.
awk -f "$(dirname "$0")/draw_market.awk" -v applicants="$applicants" -v schools=200 -v districts=10 \
  -v seats=$((applicants * 9 / 10 / 200)) -v list_size=8 -v is_skewed=1 > market

"$PROGRAM" solve market > solved
"$PROGRAM" run market --loss 30 --repeat 30 --crash 2 --calm-after 1000 > simulated
cmp solved simulated
test "$(wc -l < simulated)" -eq "$applicants"
grep -q 'no seat' simulated

# The same market, with 1 applicant in 20 applying late and 1 in 10 leaving. More have to leave than
# come, or in a large market the late ones take every freed seat, and nobody moves up.
awk '$1 == "applicant" && ++n % 20 == 1 { $1 = "late" }
  { print }
  $1 == "applicant" && n % 10 == 9 { print "withdraw " substr($2, 1, length($2) - 1) }
' market > late_and_leaving

"$PROGRAM" solve late_and_leaving > solved
"$PROGRAM" run late_and_leaving --loss 30 --repeat 30 --crash 2 --calm-after 2000 > simulated
cmp solved simulated
test "$(wc -l < simulated)" -eq "$applicants"
grep -q ': s[0-9]* -> s' simulated
test "$(grep -c ': s[0-9]* -> no seat' simulated)" = 0

# And with another 1 in 5 changing their list: it's reversed, and loses its old favorite.
awk '{ print }
  $1 == "applicant" || $1 == "late" { n++ }
  $1 == "applicant" && n % 5 == 0 {
    printf "change %s", $2
    for (i = NF; i > 3; i--) printf " %s", $i
    print ""
  }
' late_and_leaving > changed_lists

"$PROGRAM" solve changed_lists > resolved
"$PROGRAM" run changed_lists --loss 30 --repeat 30 --crash 2 --calm-after 2000 > simulated
cmp resolved simulated
test "$(cksum < resolved)" != "$(cksum < solved)"
test "$(grep -c ': s[0-9]* -> no seat' simulated)" = 0
test "$(sed 's/ -> .*//' resolved | cksum)" = "$(sed 's/ -> .*//' solved | cksum)"
