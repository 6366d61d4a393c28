# Reviews

## 2027-01-06, at 8592fe5: no bug found

### For the owner to decide

1. **A family keeps a school that it dropped, while a child who wants it gets no seat.** This is the
   open question in NOTES.md.

       district north
       school oak 1: ann bo
       school elm 0: ann
       applicant ann: oak
       applicant bo: oak
       change ann: elm

   That prints `ann: oak` and `bo: no seat`, with no sign that ann no longer lists oak. The ticket
   says that the new list "says which schools they want", which would give `ann: oak -> no seat` and
   `bo: no seat -> oak`. The earlier ticket says that nobody who stays ends with less. Which wins?

2. **`run` can take minutes when there are many districts and barely too few seats.** README.md
   warns that traffic grows with the square of the number of districts, but its times wouldn't lead
   anyone to expect this at 100. These markets have 200 schools of 100 seats, spread evenly over the
   districts. Each applicant lists 30 at random, and each school ranks all who list it, in random
   order. There's one round, with the default options.

   | Applicants | Districts | `run` | Packets | Final by tick |
   |-|-|-|-|-|
   | 20,000 | 100 | 3 s | 5 million | 3,367 |
   | 20,001 | 10 | 3 s | 5 million | 304,224 |
   | 20,001 | 100 | 135 s | 461 million | 302,484 |

   With 300 districts, 600 schools of 33 seats and 20,000 lists of 10, a tenth of them changed, it
   took 6 minutes. Every run agreed with `solve`, which takes under a second on the two slow ones.
   It isn't counted as a bug, since the time goes on the packets of the documented protocol, and the
   tickets ask that runs stay the same, seed for seed. Is a faster run worth changing them?

3. **A file that's cut short can pass for another market.** Cut a last line of `change ann: elm` to
   `change ann:`, with no line ending, and `ann: oak -> elm` becomes `ann: oak` without a warning.
   The format has no end mark, and a list may be empty. Should it have a way to tell?

### What was tried

- **4,000 drawn markets,** against a separate model in Python that keeps a dropped first offer as
  README.md says. They mixed `late`, `withdraw` and `change` in any order, empty lists and schools,
  CR LF, and names such as `change`, `->` and `李`. Each fault ran from 0 to 100 percent, with
  extreme seeds and delays. `run` and `solve` matched the model, each summary matched its trace, and
  400 replays were identical.
- **Bad and odd input:** bad `change` lines, a change with a withdrawal, control characters, bad
  UTF-8, huge seat counts, an empty file, the same market twice, and options out of range.
- **Files and output:** a link, a pipe, a folder, a full disk and a closed standard output.
- **Size:** 200,000 applicants with a fifth of the lists changed (30 s, 1.1 GB), as many at one
  school, lists of 1,000 schools, and 1,000 districts (74 to 112 s, on a busy machine).
- **Gaps that the owner has already accepted:** partial lists, `#` inside a word and two encodings
  of a name act as README.md says. So does `--repeat 100`, though its "minute" took 148 s here.

## 2027-01-06, a second review, at 1ae20e1: no bug found

### For the owner to decide

4. **On a large market, a later `--calm-after` can turn seconds into minutes.** README.md warns of
   this only for `--repeat 100`. These are runs of the first market in test/large.sh, which has
   20,000 applicants in 10 districts. Several ran at once, so the times are rough.

   | Options | `run` | Packets | Final by tick |
   |-|-|-|-|
   | `--crash 20` | 1.4 s | 1 million | 869 |
   | `--crash 20 --calm-after 10000` | 39 s | 33 million | 10,120 |
   | `--crash 20 --calm-after 30000` | 126 s | 107 million | 30,053 |
   | `--crash 10 --calm-after 30000` | 99 s | 82 million | 30,060 |
   | `--crash 20 --calm-after 1000000` | stopped after 7 minutes | | |
   | `--repeat 95 --calm-after 3000` | stopped after 7 minutes | | |

   Every run that finished agreed with one machine. In the second row the nodes slow almost to a
   halt until the calm: they save 67,090 new notices in the first 1,000 ticks, and 93 in the last
   1,000 before it. Without `--trace` nothing is printed meanwhile, so it looks like a hang. It isn't
   counted as a bug, since SPEC.md promises an end only once failures subside, and the user asked
   for these. Should README.md warn of it, or a long run show its progress?

### What was tried

- **3,000 small drawn markets, against a search of every placement** in each round, written in
  Python. Like the first review's model, it keeps a dropped first offer as README.md says.
- **Their traces, event by event,** with each journal rebuilt from the deliveries, saves and crashes.
  No notice or receipt went out before what it rests on was saved, nobody held two seats, no offer
  became final early, and no district began its second round early. No fault came at or after
  `--calm-after` (0 and 1 included), and each run ended with every node up and no packet left.
- **`sweep` against `run`,** on the same markets: a seed and options give the same summary in both,
  and `--trace` doesn't change a run.
- **"Exactly as today, seed for seed, and as fast",** against builds of older commits. Traces were
  identical on 1,000 markets with one round (1e3ad5c), and on 2,000 with no `change` (f9bb41c). At
  20,000 applicants, all three builds took 1.5 to 2.2 s.
- **Odd text:** a byte-order mark at the top and in the middle, UTF-16, tabs, no-break spaces, a
  Persian name with a zero-width non-joiner, commas in a list, an escape code in an unknown name,
  commented-out lines, and the program's own output piped in. Each was read rightly or refused.
  By the accepted rule for `#`, `withdraw ann#2` withdraws ann, and `#1 oak #2 elm` is an empty list.
- **Lost output with `--trace`,** even for a market with no applicants, gives exit code 3.
- **Other large shapes,** with 20,000 applicants: every school ranks everyone (6 s, 850 MB), everyone
  lists the same 50 schools (21 s), and `--delay` of 1 and 100,000. A sweep of 100,000 seeds on
  examples/valley.txt took 12 s and 13 MB.
