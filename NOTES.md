# Notes

## Open questions about the spec
- **Must everyone rank everyone?** The spec doesn't say. Here lists may be partial, and nobody is
  ever matched with someone who isn't on their list. So an applicant can end with no seat while a
  school that didn't rank them has an empty one.
- **What if a district never comes back?** The spec only promises a result once failures subside.
  Here a district that hasn't yet made its offers final waits for the missing one, however long,
  even if that one has no applicants or schools.
- **Should a run stop once every offer is final?** Here it goes on until the network is silent. With
  `--repeat 100` that's not before `--calm-after`, and the time grows with its square: six
  applicants take a minute at 100,000. Stopping early would leave late packets out of the trace.
- **Are two names that look the same one name?** Here they're compared byte for byte. So `José`,
  typed with two different encodings of the accent, is two applicants, and each can get a seat.
- **Does a `#` inside a word begin a comment?** Here it does. A school can't be named `ps#2`, but in
  a list `ps#2 elm` means just `ps`, with no warning if that's a school.

## Rules that must always hold
1. **We get the result that one machine would compute.** The final placement is stable, and no
   stable placement gives any applicant a school that they like better.
2. **A final offer is final.** No offer becomes final while an application or a rejection anywhere
   could still displace it, and no crash takes it back.
3. **Nobody has two seats,** not even tentatively, whatever is repeated, late or restarted.
4. **No school is overfilled,** not even tentatively.
5. **The round ends.** Once failures subside, every district makes its offers final.
6. **A run can be replayed.** The same market, options and seed give the same run.

## Other rules that a user would notice
- No two districts, no two schools and no two applicants share a name, even across districts. A list
  may not name anyone twice, or anyone who isn't in the file.
- A school may have no seats, a list may be empty, and so may a district or the whole market.
- A node's notices to itself cross the same faulty network as any others.
- Delays and reordering go on after `--calm-after`. A node that's down at that tick still restarts.
- A run's trace and counts include what follows the last final offer.
- `sweep` stops at the first seed that goes wrong, and names it.
- The disks are simulated too. The program writes no files.
