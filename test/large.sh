#!/bin/sh
# Runs a large round, with heavy faults, through the built program. Pass a number of applicants to
# try another size.
set -eu

# Ten districts with twenty schools each, and seats for nine applicants in ten. Each applicant
# chooses up to eight schools, and some schools are far more popular than others.
awk -v applicants="${1:-20000}" 'BEGIN {
  srand(1)
  for (a = 0; a < applicants; a++) {
    for (k = 0; k < 8; k++) {
      s = int(200 * rand() * rand())
      if ((a, s) in chosen) continue
      chosen[a, s] = 1
      choices[a] = choices[a] " s" s

      # The applicant goes to a random place in the ranking of that school.
      last = count[s]++
      place = int(count[s] * rand())
      ranked[s, last] = ranked[s, place]
      ranked[s, place] = a
    }
  }

  for (d = 0; d < 10; d++) {
    print "district d" d
    for (s = d; s < 200; s += 10) {
      printf "school s%d %d:", s, applicants * 0.9 / 200
      for (i = 0; i < count[s]; i++) printf " a%d", ranked[s, i]
      print ""
    }

    for (a = d; a < applicants; a += 10) print "applicant a" a ":" choices[a]
  }
}' > market

"$PROGRAM" solve market > solved
"$PROGRAM" run market --loss 30 --repeat 30 --crash 2 --calm-after 1000 > simulated
cmp solved simulated
test "$(wc -l < simulated)" -eq "${1:-20000}"
grep -q 'no seat' simulated

# The same market, with 3 applicants in 100 leaving and 5 applying late.
awk '$1 == "applicant" && ++n % 100 < 5 { $1 = "late" }
  { print }
  $1 == "applicant" && n % 100 >= 97 { print "withdraw " substr($2, 1, length($2) - 1) }
' market > changed

"$PROGRAM" solve changed > solved
"$PROGRAM" run changed --loss 30 --repeat 30 --crash 2 --calm-after 2000 > simulated
cmp solved simulated
test "$(wc -l < simulated)" -eq "${1:-20000}"
grep -q ': s[0-9]* -> s' simulated
test "$(grep -c ': s[0-9]* -> no seat' simulated)" = 0

# And with 1 in 5 of the rest changing their list: it's reversed, and loses its old favorite.
awk '{ print }
  $1 == "applicant" || $1 == "late" { n++ }
  $1 == "applicant" && n % 5 == 0 {
    printf "change %s", $2
    for (i = NF; i > 3; i--) printf " %s", $i
    print ""
  }
' changed > relisted

"$PROGRAM" solve relisted > resolved
"$PROGRAM" run relisted --loss 30 --repeat 30 --crash 2 --calm-after 2000 > simulated
cmp resolved simulated
test "$(cksum < resolved)" != "$(cksum < solved)"
test "$(grep -c ': s[0-9]* -> no seat' simulated)" = 0
test "$(sed 's/ -> .*//' resolved | cksum)" = "$(sed 's/ -> .*//' solved | cksum)"
