# Prints a drawn market, for the scripts here. Set each of these with -v:
#
#   applicants, schools, districts   how many there are. Each district gets an even share
#   seats                            at each school
#   list_size                        how many schools each applicant chooses
#   is_skewed                        1 if some schools are far more popular than others, or else 0
#
# Each school ranks all who chose it, in a random order.

# The numbers are drawn here, so that every awk makes the same market.
function below(n) { state = state * 48271 % 2147483647; return state % n }

function draw_school() { return is_skewed ? below(below(schools) + 1) : below(schools) }

BEGIN {
  state = 1
  for (a = 0; a < applicants; a++) {
    for (k = 0; k < list_size; k++) {
      do s = draw_school(); while (last_chooser[s] == a + 1)
      last_chooser[s] = a + 1
      choices[a] = choices[a] " s" s

      # The applicant goes to a random place in the ranking of that school.
      last = count[s]++
      place = below(count[s])
      ranked[s, last] = ranked[s, place]
      ranked[s, place] = a
    }
  }

  for (d = 0; d < districts; d++) {
    print "district d" d
    for (s = d; s < schools; s += districts) {
      printf "school s%d %d:", s, seats
      for (i = 0; i < count[s]; i++) printf " a%d", ranked[s, i]
      print ""
    }

    for (a = d; a < applicants; a += districts) print "applicant a" a ":" choices[a]
  }
}
