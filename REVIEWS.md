# Reviews

## 2027-01-06, at 73230ec

**No bug found.** What was tried, all through the built program:
- 600 random months against a model written for this review, with credits, lines that start in
  mid-hour or cross the ends of a leap February, overdrawn hours, and platforms in open and closed
  loops. Every figure was within two cents of the unrounded one, and the overhead's parts matched to
  the cent. Shuffled into two FOCUS parts, each month gave the same CSV.
- `--overhead` with a negative total, no team to pay, unused commitment, a platform that it uses,
  the largest amounts, and bad names.
- Odd text: spaces in headers, repeated columns and headers, short and long rows, stray quotes, cells
  of several lines, other encodings, formulas, control characters, JSON tags, extreme numbers and dates.
- Files: 3,000 parts, odd names, links, pipes, its own output as input, and a bill that's replaced
  (the old one is read whole) or emptied (an error) during the run.
- Size: 100,000 teams, 20,000 commitments, 200,000 reasons for being unassigned, and 60,000 rules
  that share conditions. Each took under 4 seconds.

### For the owner to decide
Each of these follows README.md or NOTES.md, but could hurt a user. The worst are first. `plan` is
team a's, and runs through 2026 at 1 unit an hour for 8,760.00. The month is 2026-12 unless it's
given. **The first seven exit with 0, and give no warning.**

1. **A FOCUS `Used` row with no `CommitmentDiscountId` loses its units.** a and b each have a
   month-long `Used` row of 372 units, and b's id is `NULL`. b pays 0.00, and a pays 744.00, half of
   it as unused. Our own format refuses units with no commitment, and FOCUS now refuses such an
   `Unused` row. Should this be refused too? And a status written `unused`, with no id? Its cost of
   50 is charged as usage.
2. **A part that's given twice counts twice.** `bill.csv ./bill.csv`, or a copy under another name,
   turns 10.00 into 20.00. A second download that `*.csv` picks up would do it.
3. **A bill that isn't whole can pass.** With no commitment, a bill of December 1 alone is reported as
   the month. With one, a missing part goes unnoticed if the others have units every day: without
   b's row above, a gets 372.00 as unused. A month-long line of 0.001 units is enough to hide 16
   missing days. A file that's cut off in its last cost, at `12`, is charged 12.00.
4. **Currencies can be added together.** In our own format with a `BillingCurrency` column, 10 USD and
   1,000 JPY come to 1,010.00.
5. **A second purchase under the same name is charged to nobody.** A prepayment of 8,760 for `plan` in
   2026-06, or a renewal from 2026-12-31 to 2028-01-01, is taken for the first purchase, since it
   starts in the term and equals `upfront`.
6. **A purchase or a refund that isn't marked as a prepayment falls on one team.** An unmarked 8,760
   on December 31, for a term that starts on January 1, is December's direct cost, and the term is
   still to be spread. A FOCUS `Credit` of -8,760 that names `plan` all goes to the row's owner,
   while the plan's user still pays 744.00.
7. **A rule whose only condition was left blank claims every line.** `ra,a,` under
   `rule,owner,account` gives a all that would have been unassigned.
8. **One overdrawn hour moves the other hours' costs.** b draws 743 units in the first hour, which
   costs 1.00, and a draws 1 in each of the other 743. Each pays 372.00. There's a warning.
9. **The overhead's unused commitment isn't added to shared cost,** as the ticket's words would have
   it. This is NOTES.md's open question. An overhead of 372.00 unused and a credit of 372.00 gives two
   equal teams -186.00 shared and 186.00 unused each, where the ticket gives them nothing.
10. **Many platforms in loops are slow.** 200, each used by five platforms and ten teams, took 38
    seconds. Without loops they took under one.

Two small things that neither page mentions: a bill is refused if two of its ignored columns have the
same name, and the CSV outputs put `'` before a name that looks like a formula, so the team
`@acme/pay` is written `'@acme/pay`.
