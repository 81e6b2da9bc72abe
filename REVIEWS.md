# Reviews

## 2027-01-06, at 73230ec

**No bug found.** What was tried, all through the built program:
- 600 random months against a model written for this review, with credits, lines that start in
  mid-hour or cross the ends of a leap February, overdrawn hours, and platforms in open and closed
  loops. Every figure was within two cents of the unrounded one, and the overhead's parts matched to
  the cent. Shuffled into two FOCUS parts, each month gave the same CSV.
- `--overhead` with a negative total, no team to pay, unused commitment, a platform that it uses,
  the largest amounts, and bad names.
- Odd text: spaces in headers, repeated columns and headers, short and long rows, stray quotes, cells
  of several lines, other encodings, formulas, control characters, JSON tags, extreme numbers and dates.
- Files: 3,000 parts, odd names, links, pipes, its own output as input, and a bill that's replaced
  (the old one is read whole) or emptied (an error) during the run.
- Size: 100,000 teams, 20,000 commitments, 200,000 reasons for being unassigned, and 60,000 rules
  that share conditions. Each took under 4 seconds.

### For the owner to decide
Each of these follows README.md or NOTES.md, but could hurt a user. The worst are first. `plan` is
team a's, and runs through 2026 at 1 unit an hour for 8,760.00. The month is 2026-12 unless it's
given. **The first seven exit with 0, and give no warning.**

1. **A FOCUS `Used` row with no `CommitmentDiscountId` loses its units.** a and b each have a
   month-long `Used` row of 372 units, and b's id is `NULL`. b pays 0.00, and a pays 744.00, half of
   it as unused. Our own format refuses units with no commitment, and FOCUS now refuses such an
   `Unused` row. Should this be refused too? And a status written `unused`, with no id? Its cost of
   50 is charged as usage.
2. **A part that's given twice counts twice.** `bill.csv ./bill.csv`, or a copy under another name,
   turns 10.00 into 20.00. A second download that `*.csv` picks up would do it.
3. **A bill that isn't whole can pass.** With no commitment, a bill of December 1 alone is reported as
   the month. With one, a missing part goes unnoticed if the others have units every day: without
   b's row above, a gets 372.00 as unused. A month-long line of 0.001 units is enough to hide 16
   missing days. A file that's cut off in its last cost, at `12`, is charged 12.00.
4. **Currencies can be added together.** In our own format with a `BillingCurrency` column, 10 USD and
   1,000 JPY come to 1,010.00.
5. **A second purchase under the same name is charged to nobody.** A prepayment of 8,760 for `plan` in
   2026-06, or a renewal from 2026-12-31 to 2028-01-01, is taken for the first purchase, since it
   starts in the term and equals `upfront`.
6. **A purchase or a refund that isn't marked as a prepayment falls on one team.** An unmarked 8,760
   on December 31, for a term that starts on January 1, is December's direct cost, and the term is
   still to be spread. A FOCUS `Credit` of -8,760 that names `plan` all goes to the row's owner,
   while the plan's user still pays 744.00.
7. **A rule whose only condition was left blank claims every line.** `ra,a,` under
   `rule,owner,account` gives a all that would have been unassigned.
8. **One overdrawn hour moves the other hours' costs.** b draws 743 units in the first hour, which
   costs 1.00, and a draws 1 in each of the other 743. Each pays 372.00. There's a warning.
9. **The overhead's unused commitment isn't added to shared cost,** as the ticket's words would have
   it. This is NOTES.md's open question. An overhead of 372.00 unused and a credit of 372.00 gives two
   equal teams -186.00 shared and 186.00 unused each, where the ticket gives them nothing.
10. **Many platforms in loops are slow.** 200, each used by five platforms and ten teams, took 38
    seconds. Without loops they took under one.

Two small things that neither page mentions: a bill is refused if two of its ignored columns have the
same name, and the CSV outputs put `'` before a name that looks like a formula, so the team
`@acme/pay` is written `'@acme/pay`.

## 2027-01-07, at d68fa6e

**One bug found.** What was tried, all through the built program, where the last review didn't look:
- 250 random half-years, a month at a time. The six months always added up to the lines plus the
  commitments' prices, to the cent. The report's tables agreed with the CSV, and with the list of
  unassigned lines if no hour was overdrawn. Writing the times in other zones changed nothing.
- Tabs, line breaks and invisible characters in headers and cells, other line endings, JSON escapes,
  line numbers after blank lines and cells of several lines, the years 0 and 9999, wrong command
  lines, and a full or closed output.
- 12,000 runs of the example with extreme values put in random cells. None panicked.
- Size: a million month-long covered lines, a quote left open before a million lines, 300 extra
  columns, 50 tags a line, 3,000 platforms that don't use each other, and 30 that all do, with 2,000
  teams. Each took about 3 seconds or less. 500 platforms that use each other without loops took 11.

### Bug: an optional column is silently ignored if its name ends in a line break
A spreadsheet writes such a header if a line break was typed or pasted into the cell.

    printf 'rule,owner,account,"tags\n"\nra,a,prod,team=a\n' > owners.csv
    printf '%s\n' start,end,account,service,resource,tags,cost \
      2026-12-01,2027-01-01,prod,vm,,team=a,10 \
      2026-12-01,2027-01-01,prod,vm,,team=b,20 > bill.csv
    tmp/main bill.csv --month 2026-12 --owners owners.csv --show csv

**The right answer** is 10.00 for a and 20.00 unassigned, as with a plain `tags` or with a space after
it, or else an error that names the column. a's rule doesn't claim the second line (NOTES.md's rule
2), and NOTES.md says that a misspelled column is refused.

**The program** charges a 30.00, with no warning and exit code 0. A line break before the name does
the same, as does CR LF or a form feed after it. Other optional columns are lost in the same way:
- With the owners' `account`, `service` or `resource`, a rule with that one condition claims every line.
- A tie can vanish. Under the header above, `ra,a,prod,` and `rb,b,,team=a` should leave the first
  line unassigned, with both rules named. a pays for it.
- With the bill's `currency`, 10 USD and 1,000 JPY come to 1,010.00 with no warning, and aren't refused.
- With FOCUS's `CommitmentDiscountId`, a prepayment of 8,760 for `plan` (above) is charged to its
  row's owner as well as spread, and the plan's user pays 0.00 and not 744.00. The only warning is
  that no line draws on `plan`.
- With the commitments' `upfront`, correct fees get a false warning.

A required column that's written this way is refused.

### For the owner to decide
These follow README.md or NOTES.md, and are in addition to the ten above. The month is 2026-12.

11. **A late correction can be in no month's report.** December's FOCUS bill has 100.00 of usage, and
    a `Correction` of 5,000.00 for November's period. The report is 100.00, and the warning is only
    `left out 1 line of other months`, with no amount. November's own bill doesn't have that row, so
    nobody pays it unless November is run again with both bills. A correction with a negative
    `CommitmentDiscountQuantity` stops the report, even if it's for another month.
12. **Tags that are separated by commas are read as one tag.** `team=b,env=live`, in a rule or a bill,
    is the tag `team` with the value `b,env=live`. b's rule then misses its line, and a broader rule
    gives it to a, with no warning. So does a no-break space pasted after `team=b` in the rule.
    Nothing points out a rule that claimed no line.
13. **An owner that's misspelled in one of its rules becomes a team.** If the platform `k8s` has two
    rules and one says `K8s`, that rule's 100.00 isn't passed on, and `K8s` also takes 28.57 of an
    overhead of 60.00. It has a row of its own, but there's no warning.
14. **Support can miss the overhead.** README.md's rule for it has one condition, so a team's rule
    with two, such as an account and a tag, beats it. That team then pays all 300.00 as direct cost,
    and `--overhead central` divides nothing, with no warning.
