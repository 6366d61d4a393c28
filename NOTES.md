# Notes

## Open questions about the spec
None.

## Rules that must always hold
The first six apply to each round. A market with a `late`, `withdraw` or `change` line has a second
round. In that round, a changed list takes the old one's place, with the first offer at its end if
it was left off, even if another child then has no seat. Only `withdraw` gives up a seat.

1. **We get the result that one machine would compute.** The final placement is stable, and no
   stable placement gives any applicant a school that they like better.
2. **A final offer is final.** No offer becomes final while an application or a rejection anywhere
   could still displace it, and no crash takes it back.
3. **Nobody has two seats,** not even tentatively, whatever is repeated, late or restarted. In the
   second round, a first offer is a guarantee to fall back on, and doesn't count as another seat.
4. **No school is overfilled,** not even tentatively.
5. **The round ends.** Once failures subside, every district makes its offers final.
6. **A run can be replayed.** The same market, options and seed give the same run. It needn't match
   an earlier version's.
7. **Nobody who stays ends with less than their first offer.** They keep that seat, or get one that
   they ranked higher. For someone who changed their list, that means higher on the new one.
8. **Nothing from the second round changes anyone's first offer.** The first round places everyone
   as if the late applicants and the changed lists weren't in the file.
9. **A node knows only its own** applicants, schools, withdrawals and changed lists, and whether
   there's a second round. It starts that once its own first offers are final, whatever the others
   are doing.
10. **No market is accepted in silence from a file that stops partway through a line.**

## Other rules that a user would notice
- No two districts, no two schools and no two applicants share a name, even across districts. A list
  may not name anyone twice, or anyone who isn't in the file.
- A file that holds only a byte-order mark isn't empty, so it gets the warning about a cut file.
- A school may have no seats, a list may be empty, and so may a district or the whole market.
- A district may withdraw all of its applicants, and a market may have only late ones.
- A changed list may be empty, or the same as the old one. There's still a second round.
- A second-round packet that reaches a district whose first offers aren't final yet is `missed`,
  like one that reaches a node that's down. Its sender repeats it.
- A trace numbers the packets of both rounds in one series, and the summary counts them together.
- A node's notices to itself cross the same faulty network as any others.
- Delays and reordering go on after `--calm-after`. A node that's down at that tick still restarts.
- A run's trace and counts include what follows the last final offer.
- `sweep` stops at the first seed that goes wrong, and names it.
- The disks are simulated too. The program writes no files.
