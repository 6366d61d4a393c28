#!/bin/sh
# Runs long chains of rejections among many districts through the built program, and checks what
# they cost.
set -eu

# Runs ./market with seed $1. It has to print ./expected, take under 30 million packets, and be
# final by tick $2. Each $2 is twice the tick by which it's final if nodes ask on every retry.
expect_cheap_run() {
  "$PROGRAM" run market --seed "$1" > placed 2> summary
  cat summary
  cmp expected placed
  test "$(sed 's/.*(packets \([0-9]*\),.*/\1/' summary)" -lt 30000000
  test "$(sed 's/.*final by tick \([0-9]*\),.*/\1/' summary)" -le "$2"
}

# Ann tries 1,000 schools that have no seats, in 199 other districts, and then oak. Her list is on
# the line that begins with $1.
write_long_list() {
  awk -v start="$1" 'BEGIN {
    printf "district home\nschool oak 1: ann bo\nschool elm 1: ann\n%s", start
    for (s = 0; s < 1000; s++) printf " s%d", s
    print " oak\napplicant bo: oak"
    for (d = 0; d < 199; d++) {
      print "district d" d
      for (s = d; s < 1000; s += 199) print "school s" s " 0:"
    }
  }' > market
}

write_long_list 'applicant ann:'
printf 'ann: oak\nbo: no seat\n' > expected
expect_cheap_run 1 15132

write_long_list 'applicant ann: elm\nchange ann:'
printf 'ann: elm\nbo: oak\n' > expected
expect_cheap_run 7 15392

# One applicant too many for 200 schools of 100 seats, in 100 districts. Each lists 30 at random.
awk -f "$(dirname "$0")/draw_market.awk" -v applicants=20001 -v schools=200 -v districts=100 \
  -v seats=100 -v list_size=30 -v is_skewed=0 > market

# The tick limit below was measured on exactly this market, and says nothing about another.
test "$(cksum < market)" = '1408432689 6890675'

"$PROGRAM" solve market > expected
expect_cheap_run 1 549090
