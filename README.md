# Cross District Offer Matcher

School districts share an admissions round. Each runs a node that knows only its own applicants and
schools, and the nodes match them by deferred acceptance. This program runs those nodes on a
simulated network that loses, delays, reorders and repeats packets, while nodes crash and restart
with only what they saved.

## Running it

    stet build -o tmp/matcher
    tmp/matcher run examples/valley.txt

That prints each applicant's school, and then a summary on standard error:

    ann: oak
    bo: elm
    cy: oak
    dee: ash
    eve: pine
    fay: no seat
    seed 1: final by tick 178, and the same as on one machine (packets 250, lost 49, repeated 44, crashes 8)

The same market, options and seed always replay the same run, so any run can be traced afterward.

    tmp/matcher sweep examples/valley.txt --runs 1000 --loss 60 --crash 20   # check seeds 1 to 1000
    tmp/matcher run examples/valley.txt --seed 7 --loss 60 --crash 20 --trace   # replay one of them
    tmp/matcher solve examples/valley.txt   # what one machine computes

| Option of `run` and `sweep` | Default | Meaning |
|-|-|-|
| `--loss N` | 20 | Percent of packets that are lost |
| `--repeat N` | 20 | Percent of arriving packets that come again, often much later |
| `--crash N` | 5 | Percent of a node's turns that end in a crash, before, during or just after its save |
| `--delay N` | 5 | The most ticks that a packet takes. Each has its own delay, which reorders them |
| `--calm-after N` | 500 | The tick at which losses, repeats and crashes stop |

The exit code is 1 if a round gets stuck or differs from one machine's, which would be a bug, 2 for
a bad option or market, and 3 if output was lost.

## A market

    district north
    school oak 2: bo ann     # two seats, and it likes bo best
    applicant ann: elm oak   # ann likes elm best

    district south
    school elm 1: ann bo
    applicant bo: elm

Schools and applicants belong to the district above them. A name is one word, without `:` or `#`.
Nobody is matched with someone who isn't on their list.

## How it works

- **Messages are facts.** "Ann applies to oak" and "oak rejects ann" stay true, and a node's state
  depends only on the set of these notices that it has received. So order and repeats don't matter.
- **A node saves before it speaks.** It adds each new notice to its journal before it sends anything
  that rests on it, and repeats its own notices until it gets a receipt. After a crash it replays
  the journal and sends again.
- **The round ends by counting.** A district's *balance* is its applicants who haven't run out of
  choices, less the seats that its schools have filled. All the balances add up to the number of
  applicants who are still looking. A balance never rises, so a stale one is never too low. Each
  node asks the others for theirs, and makes its offers final when they add up to 0. No coordinator
  or snapshot is needed.

The nodes' rules are in src/node.stet, which builds on ledger, intake (a school) and search (an
applicant). src/cluster.stet has everything that can happen to the nodes, and src/simulation.stet
chooses what does.

A round of 200,000 applicants, 200 schools and 10 districts takes about 8 seconds and 600 MB with
the default faults. Every node asks every other for its balance, so traffic also grows with the
square of the number of districts.

## What's proved, and what's tested

These are proved of the nodes' own code, for any market and any order of deliveries, losses,
repeats, crashes and restarts:

- Once every district's offers are final, they are a stable placement, and no stable placement gives
  any applicant a school that they prefer. src/stability.stet defines those words.
- Once any district's offers are final, every application and rejection that's on the network, or
  that a node has yet to send, is one that its recipient has already saved.
- A district's final offers never change, and it still has them after a restart.
- No running school holds more applicants than it has seats, and no two hold the same applicant,
  even tentatively.

The claims are in src/cluster.stet and src/cluster_guarantees.stet. They assume the failures that
the cluster models: a packet is never forged or altered, and a crash can cut a save short between
two notices, but doesn't damage what was saved before.

**That the round ends is only tested.** The tests run it after arbitrary orders of events, and under
each fault at its worst. Also only tested are replay, reading a market, printing the result, the
simulator's choice of faults, and `solve`, which is compared with a search of every placement in
small markets. Each `run` and `sweep` also checks that the round ended and agrees with `solve`.
