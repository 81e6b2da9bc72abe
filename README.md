# Cloud Costs by Team

Turns a cloud billing export into each team's monthly cost. It finds each line's owner, spreads
prepaid commitments over the hours they cover, and passes the costs of shared platforms on to their
users, even when the platforms use each other. It can also divide [overhead](#overhead), such as
support and tax, by what the teams spend.

Build it with `stet build`, and then try the example:

    tmp/main example/bill.csv --month 2026-12 --owners example/owners.csv \
      --commitments example/commitments.csv --usage example/usage.csv

```
Cloud costs for 2026-12

Team            Direct    Shared  Unused prepaid      Total
checkout      5,210.80  5,431.87          946.91  11,589.58
search        1,488.00  2,524.20          507.27   4,519.47
research      3,100.00    408.29           33.82   3,542.11

All teams     9,798.80  8,364.36        1,488.00  19,651.16
Unassigned    1,120.40      0.00            0.00   1,120.40
Spread cost  10,919.20  8,364.36        1,488.00  20,771.56

Unassigned  Lines  First line  Why
    820.40      1           8  claimed equally by rules "search-tag" and "lab-account"
    300.00      1           9  no rule: account "prod", service "support"

Platform    Paid for by    Shared  Unused prepaid
kubernetes  checkout     3,795.43          946.91
kubernetes  search       2,033.27          507.27
kubernetes  research       135.55           33.82
logging     checkout     1,636.44            0.00
logging     search         490.93            0.00
logging     research       272.74            0.00

Commitment  Buyer           Used    Unused  This month
compute-1y  kubernetes  5,952.00  1,488.00    7,440.00

Billed                          100,931.56
Less prepayments                -87,600.00
Plus this month of commitments    7,440.00
Spread cost                      20,771.56
```

Add `--show csv` for the totals as CSV, or `--show unassigned` to list each unassigned billing line.
`--commitments` and `--usage` are optional, and a bill of `-` is read from standard input. The bill
is read a line at a time: ten million lines (1.1 GB) took about 20 seconds and 14 MB. Thirty
platforms that all use each other add little to that. A hundred add from 14 seconds to a minute,
by how many digits their usage has, and two hundred that form loops can take many minutes.

A bill may be in several files, each with its own header, in our own format or in [FOCUS](#focus).
They're read in order as one bill, with one currency, and the same name can't be given twice. With
several, the list's `line` and the report's `First line` are written `part2.csv:3`.

Identical lines can be real, so a part that's given twice under two names is counted twice. There's
a warning if a part's first line, in any month, has the same times, account, service, resource, tags
and cost as an earlier part's. FOCUS's `Unused` rows are passed over. It names the earliest such part:

    copy.csv begins with the same line as bill.csv, so check that it isn't a copy

Other overlaps go unnoticed, such as a copy in another order, or parts that share only later lines.

Warnings go to standard error. The exit code is 1 for a file that can't be read or understood, and
2 for a wrong command line.

A line's cost belongs to the month in which it starts, so a late correction for November is left out
of December's report. A warning gives the sum of such lines, unless it's too large:

    left out 1 line of other months, costing 5,000.00

To charge a correction, run its month again with both bills:

    tmp/main november.csv december.csv --month 2026-11 --owners owners.csv

Days that are missing from a bill count as unused commitment, so there's a warning for each
commitment that has days with no units drawn on it. Truly idle days get it too. A covered line's
units are spread over all of its time, so a month-long one leaves no day without any. There's no
expected total to check the bill against, and a file that's cut off inside its last cell can go
unnoticed.

## The unassigned lines
`--show unassigned` gives each line two amounts, which together are what it costs this month:
- `cost` is what was billed. A line that starts in an earlier month is listed if any of its units
  fall in this one, with a `cost` of 0, since that belongs to the earlier month.
- `covered_cost` is the line's units in the month, times its commitment's cost for the month, divided
  by the units that the commitment holds in the month. It's rounded to six decimal places, with a
  half going up, and is 0 for a line that drew nothing.

Apart from rounding, the two columns add up to the report's unassigned direct cost. But an overdrawn
hour, in which the bill draws more on a commitment than it holds, doesn't lower `covered_cost`. The
report charges no more than the hour's price, so the list can then come to more than the report.

## Overhead
Support and tax belong to no one team. Give those lines an owner in your rules, and name it with
`--overhead`. example/owners-central.csv has one more rule, `support,central,,support,,`, for the
300.00 of support that's unassigned above:

    tmp/main example/bill.csv --month 2026-12 --owners example/owners-central.csv \
      --commitments example/commitments.csv --usage example/usage.csv --overhead central

```
Cloud costs for 2026-12

Team            Direct    Shared  Unused prepaid      Total
checkout      5,210.80  5,608.80          946.91  11,766.51
search        1,488.00  2,593.20          507.27   4,588.47
research      3,100.00    462.36           33.82   3,596.18

All teams     9,798.80  8,664.36        1,488.00  19,951.16
Unassigned      820.40      0.00            0.00     820.40
Spread cost  10,619.20  8,664.36        1,488.00  20,771.56

Unassigned  Lines  First line  Why
    820.40      1           8  claimed equally by rules "search-tag" and "lab-account"

Platform    Paid for by    Shared  Unused prepaid
central     checkout       176.93            0.00
central     search          69.00            0.00
central     research        54.07            0.00
...
```

The month is first worked out as usual, platforms included. Then the overhead's total is divided
among the other teams in proportion to their totals, and added to their shared costs. It's left with
no row among the teams, and the platform table lists its parts, along with any platform that it uses.
- The parts are rounded as a platform's are. A negative total, from credits, is divided too.
- If it has unused commitment, that's divided in the same proportions, but reaches the teams as
  unused, and not as shared cost.
- A team whose total is 0 or less takes no part, and nor does an unassigned amount. If that leaves no
  team, the overhead is unassigned, as `part of platform "central" that no team uses`.
- The name has to be some rule's owner, and can't be a platform. Otherwise the exit code is 2.
- `--show unassigned` lists the same lines as without the option.

## The files
Each is CSV with a header row. A time is `2026-12-01` or `2026-12-01T09:00:00Z`, months are in UTC,
and an `end` isn't part of its period. Tags are written `key=value;key=value`. Spaces, tabs, line
breaks and form feeds around a heading, a name, a tag or any other value are dropped.

**The bill** has `start`, `end`, `account`, `service`, `resource`, `tags` and `cost`, which is what
was billed, and is negative for a credit. Unless it's FOCUS, rename your cloud's columns to these.
It may also have:
- `commitment` and `covered_units`, on a line that drew on a commitment. Its `cost` is then only what
  was billed on top.
- `kind`, which is `prepayment` on a line that paid for its `commitment` up front, `fee` on one that
  pays for it monthly, and otherwise `usage` or blank. Prepayments and fees aren't charged to anyone,
  since the commitment is spread in their place.
- `currency`, which has to be the same throughout.

Other columns are ignored, so mixed currencies aren't noticed in one such as `BillingCurrency`.

**Owners** has a `rule` name and an `owner`, with any of the conditions `account`, `service`,
`resource` and `tags`. A rule claims the lines that meet all of its conditions. One that names a
resource beats any that doesn't, and after that more conditions win, with each tag counted as one.
A line is unassigned if its best rules tie, or if no rule claims it.

**Commitments** has `commitment`, `buyer`, `start`, `end`, `price` and `units_per_hour`. The price is
for the whole term, and is spread evenly over its hours. Units are whatever `covered_units` counts,
such as instance-hours or dollars. Covered units are part of their owner's direct cost. What an hour
doesn't use is the buyer's unused prepaid cost, or is unassigned if `buyer` is blank.

The price includes any fees. The optional column `upfront` is the part of it that's prepaid, in whole
cents from 0 to `price`, and blank means all of it. The rest is due in fees, which are divided among
the months by their hours, as the price is. There's a warning if the month's fee lines differ from
that by more than 0.01. Equal monthly instalments get it too, since months differ in length:

    plan is due 744.00 in fees, but this month's fee lines for it come to 720.00

That changes nobody's costs. The report's `Billed` includes fees, and if the month has a fee line,
`Less commitment fees` takes them off again.

If a commitment starts or is prepaid in the month, its prepayment lines should come to its `upfront`:

    plan is due 500.00 up front, but this month's prepayment lines for it come to 0.00

A prepayment that starts in the month, for a commitment that started in an earlier one, could be a
late invoice, so it's still charged to nobody. But it could be a renewal, so there's a warning:

    plan started in 2026-01, so this month's prepayment for it may be a new purchase, which needs a name of its own

**Usage** has `platform`, `user` and `amount`, for the month. An owner that's listed as a `platform`
is one, and every other owner or user is a team. A platform's costs, including what other platforms
pass to it, are divided among its users by amount. The report traces each platform's own costs to
the teams that end up paying. Its unused commitment reaches them as unused, and not as shared cost.

A `user` or `buyer` that's neither a platform nor the owner in any rule may be misspelled, so it gets
a warning. It's still a team, and keeps its row and its costs. Giving a real team a rule ends the
warning, even if the rule claims no line. Give that rule a condition, or it claims them all.

## FOCUS
A bill whose header has `BilledCost` and no `cost` is read as FOCUS. This is example/focus-1.csv:

```
ChargePeriodStart,ChargePeriodEnd,SubAccountId,ServiceName,ResourceId,Tags,BilledCost,BillingCurrency,ChargeCategory,ChargeFrequency,CommitmentDiscountId,CommitmentDiscountStatus,CommitmentDiscountQuantity
2026-12-01 00:00:00,2027-12-01 00:00:00,prod,savings-plans,NULL,NULL,87600,USD,Purchase,One-Time,compute-1y,NULL,NULL
2026-12-01 00:00:00,2027-01-01 00:00:00,prod,compute,cluster-1,"{""app"":""kubernetes""}",1500.25,USD,Usage,Usage-Based,compute-1y,Used,4464
2026-12-01 00:00:00,2027-01-01 00:00:00,prod,compute,indexer,"{""team"":""search""}",0,USD,Usage,Usage-Based,compute-1y,Used,1488
2026-12-01 00:00:00,2027-01-01 00:00:00,prod,savings-plans,NULL,NULL,0,USD,Usage,Usage-Based,compute-1y,Unused,1488
```

With its second part, it gives the figures at the top of this page:

    tmp/main example/focus-1.csv example/focus-2.csv --month 2026-12 --owners example/owners.csv \
      --commitments example/commitments.csv --usage example/usage.csv

The first eight columns there stand for our `start`, `end`, `account`, `service`, `resource`, `tags`,
`cost` and `currency`. They and `ChargeCategory` are needed, the last four are optional, and others
are ignored. In FOCUS only:
- A cell of `NULL` or `null` is blank.
- A time may also be `2026-12-01 09:00:00` or `2026-12-01T09:00Z`, in UTC.
- `Tags` is blank or a JSON object, with nothing nested. A number or a boolean counts as written, and
  null as an empty value. A `;` or `=` inside a tag is just a character. Rules' tags are still
  `key=value;key=value`, so no rule can ask for a tag that has a `;`, or an `=` in its key.

`ChargeCategory` is `Usage`, `Purchase`, `Tax`, `Credit` or `Adjustment`. Every row is an ordinary
line, except `Usage` or `Purchase` with a `CommitmentDiscountId`. That has to be among the
`--commitments`, and the row has to be one of these:

|Category|With|What it is|
|-|-|-|
|`Usage`|status `Used`|It draws `CommitmentDiscountQuantity` units, which can't be blank.|
|`Usage`|status `Unused`|It adds nothing, since we work out unused time ourselves. It has to cost 0.|
|`Purchase`|frequency `One-Time`|A prepayment.|
|`Purchase`|frequency `Recurring`|A fee.|

A `Usage` row with no `CommitmentDiscountId` isn't ordinary either if its status is `Used` or
`Unused`, in any capitals. It's refused, in any month, whatever it costs.

## What's proved, and what's tested
The proofs start from the rules, commitments, usage and billing lines as they were parsed, and stop
at the figures and warnings, before they're printed. They cover any run that reaches its end, and
don't show that a run can't crash.

**The totals**
- Team totals plus the unassigned amount equal the spread cost, to the cent. That cost is the
  month's lines apart from prepayments and fees, rounded once, plus the month's part of each
  commitment.
- Each line is charged, is a prepayment or a fee of this month, is a row for unused commitment, is
  counted as another month's, or is refused. A line that could be read is only refused if its
  commitment wasn't given, it's outside that commitment's term, or a sum gets too large.
- The costs of the lines that are counted as other months' are summed exactly, apart from the
  month's own. That sum is rounded to the nearest cent, unless it's 10^15 or more in either
  direction. Putting it in the warning is only tested.

**Whose a line is**
- A line has an owner exactly when one rule is more specific than all the others that claim it. In a
  tie it's unassigned, and exactly the tied rules are named.
- Its cost goes to that owner, or to that reason for being unassigned, and to nobody else. Before
  platforms are passed on, an owner's direct cost is its own lines, within a cent, plus its share of
  each commitment that it drew on. The same goes for an unassigned amount.

**Commitments**
- A commitment's months add up to its price, and each is within a cent of its hours' share. Its
  `upfront` doesn't change what a month costs.
- A prepayment or a fee is charged to nobody, and draws no units. Each is summed apart, and counts as
  paid only in the month in which it starts.
- The months' fees due add up to `price` less `upfront`, and each is within a cent of its hours' share.
- Once its cells are read, a FOCUS `Usage` row that's marked `Used` or `Unused`, in any capitals, is
  never taken for ordinary usage. Unless it's refused, the first is read as drawing its quantity on
  the commitment that it names, and the second as unused commitment that costs 0.
- A row that's been read as the cloud's own unused commitment changes nothing, and isn't listed.
- A line's units are drawn for its own owner, on the commitment that it names, evenly over its own
  time in the term, even if that's part of an hour. They're rounded up at the 18th decimal place.
- A commitment's users together never pay more than the units they drew are worth, nor for what an
  hour left idle, however busy the other hours were. If no hour is overdrawn, they pay that worth to
  within a cent.
- They share that cost by their units in the whole month, each within a cent. Units that overdrew an
  hour count in full, so one user can pay more than the hours that it used cost.
- The rest of the commitment's cost is unused. It's the buyer's, or is unassigned if there's none,
  and it stays in the unused column, even after platforms have passed it on.
- A commitment that costs something in the month gets a warning if no units are drawn on one of the
  month's days in its term.
- A line's `covered_cost` is its units in the month at its commitment's rate for the month, to the
  nearest millionth. The list of unassigned lines is worked out from the same owner, cost and units
  for each line as the report is.

**Platforms,** before any overhead is divided
- A platform's costs are passed on in full, and none stays on a platform. What reaches no team, as in
  a closed loop, is unassigned. A team that uses a platform neither itself nor through another pays
  nothing for it.
- The proportions are exactly those of the reciprocal method, in which a team's part of a platform is
  the average, by usage, of its parts of that platform's users. That's proved of any solution to
  those equations. That there always is one is standard mathematics, and isn't proved here.
- For each platform, a team's shared and unused amounts are each within a cent of its proportion,
  and they're added to that team's row and no other.

**Overhead**
- It's passed on in full, to the cent, so the spread cost is the same, and none stays with its owner.
  The total of the unused column is the same too, so no unused commitment becomes usage.
- No other team's direct cost changes, and nor does an unassigned one.
- Each other team whose total is above 0 gets its proportion by those totals, within a cent in the
  shared column and a cent in the unused one. The remaining teams' figures don't change.
- No unassigned amount changes, unless there's no such team. Then all of the overhead is unassigned.

**Checked as it runs.** The proofs rely on two checks. If one failed, the program would stop, and
wouldn't print a wrong figure.
- Whenever shares are rounded, it checks that giving each at most one spare cent makes them add up to
  their total. The rules that the totals add up, and that costs are passed on in full, rest on this.
- Whenever the platforms' proportions are reduced to lowest terms, it checks that nothing is lost in
  the division.

**Only tested**
- Reading the files, dropping whitespace, refusing what can't be understood, and turning dates and
  months into times.
- Telling which kind a FOCUS row is, apart from the rule about `Used` and `Unused` above.
- That every team's costs are the same to the cent in either format, however the bill is divided
  among files, and however its commitments are paid for.
- That the command hands each line to the proved code once, with the files that it was given.
- Laying out and totaling what's printed, including the reconciliation with the bill.
- That `--overhead` checks its name and hands it to the proved code, that its row is left out, and
  that the platform table lists its parts.
- The warnings' words, and when they're given, apart from the rule about idle days above.
- That noticing a copied part changes no figure.
- That the list of unassigned lines prints just those lines, and adds up to the report's figure.
- Who gets a spare cent, and that the order of the lines doesn't matter.

Besides examples, the whole command is compared with an independent model, on thousands of small
made-up months, whole and in parts of both formats, and with an overhead. The report, both kinds of
CSV and the warnings have to match it, to the cent. A million lines are run through the built
program, where only the total, one tie and the sum of the unassigned lines are checked, that they
give the same totals as FOCUS in eight parts, and that an overhead changes neither the total nor
another's direct cost. It hasn't been tried on a real cloud's export.
