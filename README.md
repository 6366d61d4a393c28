# Cross District Offer Matcher

Neighboring school districts share an admissions round. Applicants rank schools, and schools have
limited seats and rank applicants. Each district runs a server, called a *node*, that knows only its
own applicants and schools.

The nodes match them by *deferred acceptance*. Each applicant applies to their favorite school,
which holds its best candidates for now and rejects the rest, who try their next choice. The result
is *stable*: no applicant and school would both rather have each other. Of all the stable results,
it's the best for every applicant.

This program runs those nodes on a simulated network that loses, delays, reorders and repeats
packets, while nodes crash and restart with only what they saved. It prints who gets which seat, and
checks that against what one machine would compute with everything in view.

## A first run

The districts, schools and applicants make up a *market*. This one is in examples/valley.txt:

    district north
    school oak 2: eve cy ann bo fay
    applicant ann: oak pine elm
    applicant bo: oak elm ash

    district south
    school elm 1: bo dee cy eve
    school ash 1: dee fay bo
    applicant cy: elm oak
    applicant dee: elm ash

    district west
    school pine 1: ann eve fay
    applicant eve: pine oak
    applicant fay: ash pine oak

Oak has two seats and likes Eve best, and Ann's favorite is oak. From the top of this project, build
the program and run that market:

    stet build -o tmp/matcher
    tmp/matcher run examples/valley.txt

It prints each applicant's school, and then a summary on standard error. A *tick* is one step of
simulated time.

    ann: oak
    bo: elm
    cy: oak
    dee: ash
    eve: pine
    fay: no seat
    seed 1: final by tick 178, and the same as on one machine (packets 250, lost 49, repeated 44, crashes 8)

## Writing a market

Schools and applicants belong to the district above them, and each list begins with the favorite. A
name is one word, without `:`, `#`, a control character or a mark that changes the direction of
text. The file is UTF-8, and its lines end with LF or CR LF. Any other line break within a line is
refused.

- **Lists may be partial.** Nobody is matched with someone who isn't on their list, so an applicant
  can end with no seat while a school that didn't rank them has an empty one. The
  [second round](#the-second-round) makes one exception.
- **Names are compared byte for byte.** `José`, typed with two different encodings of the accent, is
  two applicants.
- **`#` begins a comment, even inside a word.** In a list, `ps#2 elm` means just `ps`.
- **A file that's cut short can pass for another market,** as when `withdraw anna` becomes
  `withdraw ann`. So if a market is accepted, and its file isn't empty and doesn't end with LF,
  `run`, `sweep` and `solve` first print this on standard error, and then carry on as usual:

      matcher: market.txt:6: the last line has no line ending, so the file may be cut short

  That's so even if the last line is blank or a comment, or ends with CR alone. A file that's cut
  exactly at the end of a line can't be told from a whole one, and gets no warning.

## The second round

A market has a second round if it has any of these three lines:

- **`late gil: ash oak`** adds an applicant who takes part only in the second round. Schools rank
  them in their ordinary lists.
- **`withdraw ann`** has an applicant take part in the first round and then leave.
- **`change ann: ash elm`** gives an applicant a new list for the second round. It follows the same
  rules as any applicant's list, and needn't resemble the old one.

`withdraw` and `change` name one of that district's own applicants, above or below the line, and
only that district's node is told. An applicant can have at most one of these three lines.

The first round places everyone as if those lines weren't in the file, and its results are the
*first offers*. The second round is among the late applicants and all who stay, and has these rules:

- Everyone applies with their whole list, which is the new one if they changed it.
- Each school ranks first those who hold its first offer, and then the rest, each group in its
  list's order. It still takes nobody who isn't on its list.
- A first offer that's left off a changed list counts as that list's last choice. That's the only
  way to get a school that isn't on your list. Even an empty list keeps the seat, so to give one up,
  use `withdraw`.

So nobody who stays can lose out, and a freed seat can start a chain of moves. `run` and `sweep`
check both rounds against one machine, and the summary's tick is when the last second offer became
final. A trace marks each packet `[round 1]` or `[round 2]`, and after
`north makes its offers final` it has `north makes its second offers final`.

### Withdrawals and late applicants

This market is in examples/second_round.txt:

    district north
    school oak 1: ann bo gil fay
    applicant ann: oak
    applicant bo: oak elm
    withdraw ann

    district south
    school elm 1: bo dee hal eve
    school ash 1: gil cy eve
    applicant cy: ash
    applicant dee: elm
    applicant eve: elm ash
    applicant fay: oak
    withdraw fay

    district west
    school pine 1: gil hal
    late gil: ash oak pine
    late hal: elm pine

`tmp/matcher run examples/second_round.txt` marks everyone whose position changed with an arrow:

    ann: oak -> has withdrawn
    bo: elm -> oak
    cy: ash
    dee: no seat -> elm
    eve: no seat
    fay: no seat -> has withdrawn
    gil: applied late -> pine
    hal: applied late -> no seat

### Changed lists

This market is in examples/changed_lists.txt:

    district north
    school oak 1: ann bo
    school elm 1: bo ann
    applicant ann: oak elm
    applicant bo: oak
    change ann: ash elm oak

    district south
    school ash 1: cy ann
    school pine 1: dee cy
    applicant cy: pine
    applicant dee: pine
    change cy: elm pine
    change dee: ash

Dee now asks only for ash, which doesn't rank her, so she keeps pine.
`tmp/matcher run examples/changed_lists.txt` prints this:

    ann: oak -> ash
    bo: no seat -> oak
    cy: no seat
    dee: pine

## Commands and options

`run` simulates a market with one seed, `sweep` checks many seeds, and `solve` prints what one
machine computes. The same market, options and seed always replay the same run, so any run can be
traced afterward.

    tmp/matcher sweep examples/valley.txt --runs 1000 --loss 60 --crash 20   # check seeds 1 to 1000
    tmp/matcher run examples/valley.txt --seed 7 --loss 60 --crash 20 --trace   # replay one of them
    tmp/matcher solve examples/valley.txt

The exit code is 1 if a round gets stuck or differs from one machine's, which would be a bug. It's 2
for a bad option or market, 3 if a command's standard output was lost, and 141 if its reader left.

| Option of `run` and `sweep` | Default | Meaning |
|-|-|-|
| `--loss N` | 20 | Percent of packets that are lost |
| `--repeat N` | 20 | Percent of arriving packets that come again, often much later |
| `--crash N` | 5 | Percent of a node's turns that end in a crash, before, during or just after its save |
| `--delay N` | 5 | The most ticks that a packet takes. Each has its own delay, which reorders them |
| `--calm-after N` | 500 | The tick at which losses, repeats and crashes stop |

**Some options make a large run long, and without `--trace` nothing is printed meanwhile.** `sweep`
prints a line only as each run ends.

- **A later `--calm-after`,** above all with a high `--crash` or `--loss`. A restarted node sends
  its notices all over again, so a large round may get almost nowhere until the calm. A short
  `--delay` fits more retries into those ticks.
- **A high `--repeat`.** A repeat can itself be repeated, so at 95 a packet arrives about 20 times.
  A run goes on until the network is silent, even after every offer is final. With `--repeat 100`
  that's not before `--calm-after`, and the time grows with its square: six applicants take about 3
  minutes at 100,000.

These rough times are for the first market in test/large.sh, with 20,000 applicants in 10 districts:

| Options | `run` |
|-|-|
| none, or `--crash 20` | 1 to 2 s |
| `--calm-after 10000` | 15 s |
| `--crash 20 --calm-after 10000` | 30 s |
| `--crash 20 --calm-after 10000 --delay 1` | 70 s |
| `--repeat 95` | 25 s |
| `--repeat 95 --calm-after 1000` | 110 s |
| `--repeat 95 --calm-after 3000` | stopped after 400 s |

## What's proved, and what's tested

A proved rule holds for every input, and a tested one holds for those that were tried.
`stet prove --thorough` checks the proofs, and `stet test --thorough --scripts` runs the tests.

### Proved

These hold of the nodes' own code, for any market and any order of deliveries, losses, repeats,
crashes and restarts.

Each round is judged by its own lists, as [The second round](#the-second-round) gives them, and
whoever sits a round out has an empty one. [How it works](#how-it-works) explains notices, receipts
and retries.

These hold within each round (src/cluster.stet and src/cluster_guarantees.stet):

- Once every district's offers are final, they are a stable placement, and no stable placement gives
  any applicant a school that they prefer. src/stability.stet defines those words.
- Once any district's offers are final, every application and rejection that's on the network, or
  that a node has yet to send, is one that its recipient has already saved.
- A district's final offers never change, and it still has them after a restart.
- A running school holds exactly its favorites among the applicants whom it ranked and has heard
  from, and no more than it has seats. No two hold the same applicant, even tentatively.
- A final offer is a seat that the school's own node holds for that applicant whenever it's running,
  and no other school holds one for them.
- A receipt on the network is for a notice that its recipient has saved. A node, restarted or not,
  repeats each notice that's still needed on every retry, until its recipient has saved it.
- No start, crash, delivery, retry or save makes a node panic, unless a 64-bit count overflows.

These tie the rounds together (src/rounds.stet and src/rounds_guarantees.stet):

- A running district is in the second round just when there is one and its own first offers are
  final. Its schools then rank the holders of their first offers first, even after a restart.
- Everyone who stays keeps what the first round gave them, or gets a school that's higher on their
  list. If they changed their list, that means the new one. If it leaves their first offer off, they
  get a school that's on it, or else keep that offer.
- A changed list makes no difference to anyone's first offer: two markets that differ only in their
  changed lists give the same ones, whatever fails in either.
- Nothing that happens later, in either round, changes a district's final first offers.
- A late applicant gets no first offer, and someone who withdraws gets no second one.

**Each round ends** (src/rounds_ending.stet). Take any state that failures can leave, restart the
nodes that are down, and let nothing fail any more. Call it a *lap* when every node has retried and
saved, and every packet that was on the network has arrived, in any order and with any other such
steps among them. Then every district's first offers are final within 10 laps for each choice on the
applicants' lists, one for each district, and 15 more. That allows for the pauses between questions.
After that, any second round ends within a limit that's worked out the same way. There, someone who
changed their list counts as their new choices plus one. src/cluster_ending.stet shows how the limit
adds up.

Three things are proved outside the nodes:

- When a market is accepted, loading it prints one message on standard error if its file stops
  partway through a line, and otherwise none. No command reads a file in any other way. The
  message's words and line number are only tested, and so is that a refused file gets no warning.
- Everyone on a list in a market exists, even if the market was read from a file.
- `run` and `sweep` only exit with 0, or say "the same as on one machine", if each round ended with
  the placement that `solve` gives for that market. That's because they check it on every run.
  `sweep` only exits with 0 after as many runs as `--runs` asked for.

### Where the proofs stop

They assume the failures that the cluster models: a packet is never forged or altered, and a crash
can cut a save short between two notices, but doesn't damage what was saved before. They don't cover
running out of memory.

The proof that each round ends is about the nodes. That the simulator restarts them, gives them
their laps and waits long enough before it calls a round stuck is only tested, under each fault at
its worst and on long chains of rejections.

### Only tested

- **A seed replays its run.** The compiler also checks that the simulator uses no clock or outside
  randomness.
- **Traffic stays low.** A long chain of rejections, in either round, costs a few packets for each
  rejection and district, and its end is soon noticed.
- **Seeds and options reach the simulator** from `run` and `sweep`, and each run of a sweep has its
  own seed.
- **The simulator's faults follow their options.** Each happens as often as its option says, packets
  take every time up to `--delay`, and the trace and the counts match what happened.
- **`solve` gives the right placement.** It's compared with a search of every placement in small
  markets, and with the nodes on drawn markets of up to 12 districts, in both rounds. The scripts in
  test/ run 20,000 applicants, and 200 districts.
- **An empty list is as good as absence.** The first round matches that of a file with the late
  applicants taken out.
- **Falling back on a first offer** alters the result only in a market where someone would otherwise
  go from a seat to none.
- **Files are read and results are printed correctly.** A market is what its file says, a bad file,
  withdrawal or change is refused, and the output names the right schools and has the right arrows.

## How it works

- **Messages are facts.** "Ann applies to oak" and "oak rejects ann" stay true, and a node's state
  depends only on the set of these *notices* that it has received. So order and repeats don't
  matter.
- **A node saves before it speaks.** It adds each new notice to its journal before it sends anything
  that rests on it, and repeats its own notices until it gets a receipt. After a crash it replays
  the journal and sends again.
- **The round ends by counting.** A district's *balance* is its applicants who haven't run out of
  choices, less the seats that its schools have filled. All the balances add up to the number of
  applicants who are still looking. A balance never rises, so a stale one is never too low. Each
  node asks the others for theirs, and makes its offers final when they add up to 0. No coordinator
  or snapshot is needed. A district that never returns keeps the others waiting, even if it has no
  applicants or schools.
- **A node that has waited long asks less often.** It retries every 2 × `--delay` + 3 ticks, and
  repeats its notices each time. At first it asks for balances each time too. Then it pauses between
  questions, for an eighth of the time since it started, until with N districts it asks on every Nth
  retry. A restart or a new round begins that afresh. So a round may end about an eighth later than
  it could, or much later if questions are still being lost.
- **The second round is the same rules on other lists.** When a district's first offers are final,
  so are its schools' rosters, and those two are all that it needs for the second round's lists. Its
  machine then starts another node, with a journal of its own, and the first goes on answering. A
  packet that comes too early is missed, and its sender repeats it.

The nodes' rules are in src/node.stet, which builds on ledger, intake (a school) and search (an
applicant), and src/market_rounds.stet has each round's lists. src/cluster.stet has everything that
can happen to one round's nodes, src/rounds.stet puts both rounds on the same machines, and
src/simulation.stet chooses what happens. The other cluster_ and rounds_ files, and the modules that
say "Only claims use this module", are the proofs.

Most modules have their tests beside them, in a .tests file. src/worked_examples.tests and
src/bad_files.tests give whole markets to the command. src/samples.tests and src/driver.tests have
the helpers that tests share, and the scripts in test/ try the built program.

### Time and traffic

In a large market with few districts, nearly all packets are notices and their receipts. The rest
are about balances. While the nodes are newly started, as they keep being until the crashes stop,
each asks every other on most retries, so that traffic grows with the square of the number of
districts. As a round goes on, it thins out to about one question and answer a node on each retry.

That matters when there are just too few seats, since one chain of rejections can then run for
hundreds of thousands of ticks. These runs have the default options. Their times varied by a factor
of two on a busy machine.

| Applicants | Districts | Seats | `run` | Packets | Final by tick |
|-|-|-|-|-|-|
| 20,000 | 100 | 20,000 | 2 s | 1.7 million | 2,743 |
| 20,001 | 10 | 20,000 | 2 s | 1.4 million | 313,677 |
| 20,001 | 100 | 20,000 | 4 s | 6.5 million | 297,101 |
| 20,000 | 1,000 | 25,000 | 75 s | 50 million | 585 |
| 200,000 | 10 | 180,000 | 35 s, in 630 MB | 18 million | 998 |
| 200,000, in two rounds | 10 | 180,000 | 45 s, in 940 MB | 22 million | 1,298 |

In the first three, each applicant lists 30 of 200 schools. In the others, they list up to 8.
