# Cloud Costs by Team

This command turns a cloud's bill into each team's cost for a month. It finds each line's owner,
spreads commitments over the hours they cover, and passes the costs of shared platforms on to their
users, even when the platforms use each other. What it can't assign, it shows with the reason.

## Run a month
From the top of this project, build the program and run it on the example:

    stet build
    tmp/main example/bill.csv --month 2026-12 --owners example/owners.csv \
      --commitments example/commitments.csv --usage example/usage.csv

```
Cloud costs for 2026-12

Team            Direct    Shared  Unused prepaid      Total
checkout      5,210.80  5,431.87          946.91  11,589.58
search        1,488.00  2,524.20          507.27   4,519.47
research      3,100.00    408.29           33.82   3,542.11

All teams     9,798.80  8,364.36        1,488.00  19,651.16
Unassigned    1,120.40      0.00            0.00   1,120.40
Spread cost  10,919.20  8,364.36        1,488.00  20,771.56

Unassigned  Lines  First line  Why
    820.40      1           8  claimed equally by rules "search-tag" and "lab-account"
    300.00      1           9  no rule: account "prod", service "support"

Platform    Paid for by    Shared  Unused prepaid
kubernetes  checkout     3,795.43          946.91
kubernetes  search       2,033.27          507.27
kubernetes  research       135.55           33.82
logging     checkout     1,636.44            0.00
logging     search         490.93            0.00
logging     research       272.74            0.00

Commitment  Buyer           Used    Unused  This month
compute-1y  kubernetes  5,952.00  1,488.00    7,440.00

Billed                          100,931.56
Less prepayments                -87,600.00
Plus this month of commitments    7,440.00
Spread cost                      20,771.56
```

A team's direct cost is its own lines and what it used of commitments. Its shared cost is its part
of the platforms. What nobody used of a commitment stays in a column of its own. The spread cost is
the month's lines, with its part of each commitment in place of the payments for them.

- `--commitments` and `--usage` are optional.
- `--show csv` prints the totals as CSV.
- `--show unassigned` lists each unassigned line as CSV, with the `cost` that was billed and the
  `covered_cost` of the commitment that it used.
- `--overhead NAME` divides one owner's costs, such as support and tax, among the other teams in
  proportion to their totals, as if it were a platform that they share. To try it, run the example
  with `--owners example/owners-central.csv` and `--overhead central`.

Read the warnings on standard error. They change no figure, but point out files that may not belong
together, such as a bill with idle days, payments that differ from what's due, or a misspelled name.
The exit code is 1 for a file that can't be read or understood, and 2 for a wrong command line.

## The files
Each file is CSV with a header row, and example/ has one of every kind. A time is `2026-12-01` or
`2026-12-01T09:00:00Z`, months are in UTC, and an `end` isn't part of its period. Tags are written
`key=value;key=value`. Whitespace around a heading, a tag or any other value is dropped.

**The bill** has the columns `start`, `end`, `account`, `service`, `resource`, `tags` and `cost`,
which is negative for a credit. A line's cost belongs to the month in which it starts. Other columns
are ignored, apart from these optional ones:
- `commitment` and `covered_units` say what a line drew on a commitment. Its `cost` is then only
  what was billed on top.
- `kind` is `prepayment` on a line that paid for its `commitment` up front, `fee` on one that pays
  for it monthly, and otherwise `usage` or blank. Prepayments and fees are charged to nobody, since
  the commitment is spread in their place.
- `currency` has to be the same throughout.

A bill may be in several files, each with its own header, which are read in order as one. A bill of
`-` is read from standard input.

**The owners file** has a `rule` name and an `owner`, with any of the conditions `account`,
`service`, `resource` and `tags`. A rule claims the lines that meet all of its conditions. One that
names a resource beats any that doesn't, and after that more conditions win, with each tag counted
as one. A line is unassigned if no rule claims it, or if its best rules tie, even with the same
owner.

**The commitments file** has `commitment`, `buyer`, `start`, `end`, `price` and `units_per_hour`.
The price is for the whole term, and is spread evenly over its hours. Units are whatever
`covered_units` counts, such as instance-hours. What an hour doesn't use is the buyer's unused
prepaid cost, or is unassigned if `buyer` is blank. The optional column `upfront` is the part of the
price that's prepaid, and blank means all of it. The rest is due in fees.

**The usage file** has `platform`, `user` and `amount`, for the month. An owner that's listed as a
`platform` is one, and every other owner or user is a team. A platform's costs, including what other
platforms pass to it, are divided among its users by amount.

### A bill in FOCUS
A file whose header has `BilledCost` and no `cost` is read as FOCUS, the format that clouds export.
This gives the same figures as the first example:

    tmp/main example/focus-1.csv example/focus-2.csv --month 2026-12 --owners example/owners.csv \
      --commitments example/commitments.csv --usage example/usage.csv

It needs the columns `ChargePeriodStart`, `ChargePeriodEnd`, `SubAccountId`, `ServiceName`,
`ResourceId`, `Tags`, `BilledCost` and `BillingCurrency`, which stand for ours, and
`ChargeCategory`. `Tags` is a JSON object with nothing nested. A row is an ordinary line, unless
it's `Usage` or `Purchase` with a `CommitmentDiscountId`. Then it has to be one of these:

|Category|With|What it means|
|-|-|-|
|`Usage`|`CommitmentDiscountStatus` `Used`|It draws `CommitmentDiscountQuantity` units, which can't be blank.|
|`Usage`|`CommitmentDiscountStatus` `Unused`|It has to cost 0, and adds nothing, since we work out unused time ourselves.|
|`Purchase`|`ChargeFrequency` `One-Time`|It's a prepayment.|
|`Purchase`|`ChargeFrequency` `Recurring`|It's a fee.|

A `Usage` row that's `Used` or `Unused` and has no id is refused.

[NOTES.md](NOTES.md) has the finer rules, such as how amounts are rounded and when each warning is
given.

## Known limits
These can put a cost on the wrong team, or leave it out:
- Tags that are separated by commas are one tag, so `team=a,env=live` doesn't meet `team=a`. Nothing
  points out a rule that claimed no line.
- A rule whose conditions are all blank claims every line that no other rule does.
- An owner that's misspelled in one rule becomes a team, with no warning.
- A team's more specific rule beats the overhead's, so that team can pay for all of the support.
- A purchase or a refund that isn't marked as a prepayment or a fee falls on its line's owner.
- A bill with days or parts missing can pass without a warning, as can a file that's cut off in its
  last cell, since there's no expected total. Any use of a commitment that's missing counts as
  unused.
- Identical lines are all counted, so a part that's given under two names counts twice. There's a
  warning only if both begin with the same line.
- A late correction for November is left out of December's report, with a warning. To charge it, run
  November again with both bills.
- In our own format, mixed currencies are only noticed in the column `currency`.
- An hour in which the bill draws more than a commitment holds costs only its price, and there's a
  warning. Its units still count in full when the users' shares are worked out, and in
  `covered_cost`.

These may surprise you:
- A negative quantity of covered units stops the report, even in another month.
- Two ignored columns with the same name are refused.
- The CSV outputs put `'` before a name that looks like a formula, so `@acme/pay` is `'@acme/pay`.
- A rule can't ask for a FOCUS tag that has a `;`, or an `=` in its key.
- Ten million lines take about 20 seconds and little memory, but platforms that use each other can
  be slow. Thirty add little, a hundred add up to a minute, and two hundred can take many minutes.
- The program hasn't been tried on a real cloud's export.

## What's proved, and what's only tested
The proofs start from the files' rows as they were parsed, and stop at the figures and warnings,
before they're printed. They cover any run that reaches its end, and don't show that it can't crash.

**These rules are proved.**
- Team totals plus the unassigned amount equal the spread cost, to the cent.
- Each line is charged, is a payment for a commitment, is a row for unused commitment, is counted
  and summed as another month's, or is refused. It's only refused for an unknown commitment, for
  being outside its commitment's term, or for a sum that's too large.
- A line has an owner exactly when one rule is more specific than all the others that claim it. In a
  tie it's unassigned, and exactly the tied rules are named. Its cost and its units go to that owner
  or that reason, and to nobody else.
- A commitment's months add up to its price, whatever its `upfront`, and its fees due add up to the
  price less the `upfront`. Each month is within a cent of its hours' share. Prepayments and fees
  are charged to nobody.
- A commitment's users together never pay more than the units they drew are worth, nor for what an
  hour left idle. If no hour is overdrawn, they pay that worth to within a cent. They share it by
  their units in the month, each within a cent.
- The rest of a commitment's cost is the buyer's, or is unassigned. It stays in the unused column,
  even after a platform or the overhead has passed it on.
- A commitment that costs something in the month gets a warning if no units are drawn on one of the
  month's days in its term.
- A FOCUS `Usage` row that's marked `Used` or `Unused` is never taken for ordinary usage, and an
  `Unused` one changes no figure.
- A line's `covered_cost` is its units in the month at its commitment's rate, to the nearest
  millionth.
- A platform's costs are passed on in full, and what reaches no team is unassigned. Before any
  overhead is divided, a team that uses a platform neither itself nor through another pays nothing
  for it.
- A team's part of a platform is the average, by usage, of its parts of that platform's users, and
  it pays that part to within a cent in each column. That's proved of any solution to those
  equations. That there always is one is standard mathematics, and isn't proved here.
- The overhead is passed on in full, and changes nobody else's direct cost. Each other team whose
  total is above 0 gets its proportion, within a cent in each column. Nobody else gets any, unless
  there's no such team, and then it's all unassigned.

**Two steps are checked on every call,** and the proofs rely on them. Rounded shares have to add up
to their total, and reducing the platforms' proportions has to lose nothing. If either check failed,
the program would stop, and wouldn't print a wrong figure.

**The rest is only tested.** That includes the following:
- reading the files and the command line, turning dates and months into times, refusing what can't
  be understood, and handing each line to the proved code once
- laying out and totaling what's printed, and that the unassigned list adds up to the report's
  figure
- the warnings' words, and when they're given, apart from the rule about idle days
- who gets a spare cent
- that the costs are the same in either format, in any order, however the bill is divided among
  files, and however its commitments are paid for

Besides examples, the tests in src/command_tests compare the whole command with an independent model
on thousands of small made-up months. test/large.sh runs a million lines through the built program,
and checks mainly its totals. To run every check, use `stet prove --thorough` and then
`stet test --thorough --scripts`.
