# Reviews

## 2027-01-06, at 8592fe5: no bug found

### For the owner to decide

1. **A family keeps a school that it dropped, while a child who wants it gets no seat.** This is the
   open question in NOTES.md.

       district north
       school oak 1: ann bo
       school elm 0: ann
       applicant ann: oak
       applicant bo: oak
       change ann: elm

   That prints `ann: oak` and `bo: no seat`, with no sign that ann no longer lists oak. The ticket
   says that the new list "says which schools they want", which would give `ann: oak -> no seat` and
   `bo: no seat -> oak`. The earlier ticket says that nobody who stays ends with less. Which wins?

2. **`run` can take minutes when there are many districts and barely too few seats.** README.md
   warns that traffic grows with the square of the number of districts, but its times wouldn't lead
   anyone to expect this at 100. These markets have 200 schools of 100 seats, spread evenly over the
   districts. Each applicant lists 30 at random, and each school ranks all who list it, in random
   order. There's one round, with the default options.

   | Applicants | Districts | `run` | Packets | Final by tick |
   |-|-|-|-|-|
   | 20,000 | 100 | 3 s | 5 million | 3,367 |
   | 20,001 | 10 | 3 s | 5 million | 304,224 |
   | 20,001 | 100 | 135 s | 461 million | 302,484 |

   With 300 districts, 600 schools of 33 seats and 20,000 lists of 10, a tenth of them changed, it
   took 6 minutes. Every run agreed with `solve`, which takes under a second on the two slow ones.
   It isn't counted as a bug, since the time goes on the packets of the documented protocol, and the
   tickets ask that runs stay the same, seed for seed. Is a faster run worth changing them?

3. **A file that's cut short can pass for another market.** Cut a last line of `change ann: elm` to
   `change ann:`, with no line ending, and `ann: oak -> elm` becomes `ann: oak` without a warning.
   The format has no end mark, and a list may be empty. Should it have a way to tell?

### What was tried

- **4,000 drawn markets,** against a separate model in Python that keeps a dropped first offer as
  README.md says. They mixed `late`, `withdraw` and `change` in any order, empty lists and schools,
  CR LF, and names such as `change`, `->` and `李`. Each fault ran from 0 to 100 percent, with
  extreme seeds and delays. `run` and `solve` matched the model, each summary matched its trace, and
  400 replays were identical.
- **Bad and odd input:** bad `change` lines, a change with a withdrawal, control characters, bad
  UTF-8, huge seat counts, an empty file, the same market twice, and options out of range.
- **Files and output:** a link, a pipe, a folder, a full disk and a closed standard output.
- **Size:** 200,000 applicants with a fifth of the lists changed (30 s, 1.1 GB), as many at one
  school, lists of 1,000 schools, and 1,000 districts (74 to 112 s, on a busy machine).
- **Gaps that the owner has already accepted:** partial lists, `#` inside a word and two encodings
  of a name act as README.md says. So does `--repeat 100`, though its "minute" took 148 s here.
