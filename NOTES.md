# Notes

## Open questions about the spec
None.

## Rules that must always hold
The first four apply to each round, with that round's lists. README.md says what those are.

1. **We get the result that one machine would compute.** The final placement is stable, and no
   stable placement gives any applicant a school that they like better.
2. **A final offer is final.** No offer becomes final while an application or a rejection anywhere
   could still displace it, and no crash takes it back.
3. **Nobody has two seats, and no school is overfilled,** not even tentatively, whatever is
   repeated, late or restarted. In the second round, a first offer doesn't count as another seat.
4. **The round ends.** Once failures subside, every district makes its offers final.
5. **Nothing from the second round changes anyone's first offer.** The first round places everyone
   as if the late applicants and the changed lists weren't in the file.
6. **Nobody who stays ends with less than their first offer.** They keep that seat, or get one
   that's higher on their list, which is the new one if they changed it. A first offer that was left
   off the new list counts as its last choice, even if another child then has no seat. Only
   `withdraw` gives up a seat.
7. **A node knows only its own** applicants, schools, withdrawals and changed lists, and whether
   there's a second round. It starts that once its own first offers are final, whatever the others
   are doing.
8. **A run can be replayed.** The same market, options and seed give the same run. It needn't match
   an earlier version's.
9. **No market is accepted in silence from a file that stops partway through a line.**

## Other rules that a user would notice
- No two districts, no two schools and no two applicants share a name, even across districts. A list
  may not name anyone twice, or anyone who isn't in the file.
- A file with several mistakes is refused for just one. That's the first line that can't be read by
  itself, or else the first that comes above every district or reuses a name, or else the first with
  a bad list, withdrawal or change.
- A byte-order mark at the top of a file is skipped. A file that holds nothing else isn't empty, so
  it gets the warning about a cut file.
- A school may have no seats. Any list may be empty, and so may a district, either round or the
  whole market.
- A `change` line leads to a second round even if its list is the same as the old one.
- A trace calls a packet `missed` if its node is down, or hasn't started that packet's round.
- A trace numbers the packets of both rounds in one series, and the summary counts them together.
  Both include what follows the last final offer.
- A node's notices to itself cross the same faulty network as any others.
- Delays and reordering go on after `--calm-after`. A node that's down at that tick still restarts.
- `sweep` stops at the first seed that goes wrong, and names it.
- The disks are simulated too. The program writes no files.
