# Notes

## Open questions about the spec
None.

## Rules that must always hold
1. Team totals plus the unassigned amount equal the month's spread cost, to the cent.
2. A line claimed by two equally specific rules stays unassigned, with both rules named. No team
   pays for a line unless its rule is the one most specific match.
3. Unused commitment is never passed off as a team's usage, even by way of a platform or the overhead.
4. A commitment is counted once: its months add up to its price, and its prepayments and fees aren't
   charged too.
5. A platform's cost is passed on in full, by usage, even when platforms use each other. A team that
   uses a platform neither itself nor through another pays nothing for it, apart from its part of an
   overhead that does.
6. Input that can't be understood stops the report. No line is dropped without a word.
7. If no hour is overdrawn, the listed lines' `cost` and `covered_cost` add up, apart from rounding,
   to the report's unassigned direct cost.
8. A whole day of a commitment is never charged as unused without a warning.
9. The same charges give every team the same costs, in either format, however they're divided among
   files.
10. How a commitment is paid for, up front, monthly or both, changes nobody's costs.
11. The cloud's own rows for unused commitment never become anyone's usage.
12. The overhead is passed on in full, to the cent, so the spread cost is the same with `--overhead`
    as without.
13. `--overhead` changes no other team's direct cost.
14. A line break around a heading or a value does just what a space there does.
15. A FOCUS row that says it used a commitment is never taken for ordinary usage.
16. The warnings about a copied part, a new purchase and other months' costs change no figure.

## Other rules
- A rule that names a resource beats any that doesn't, and after that more conditions win.
- A tie stays unassigned, with its rules named, even if they all have the same owner.
- Unused commitment is the buyer's, or is unassigned if there's none. If a platform bought it, it
  passes to the platform's users, still as unused.
- If the bill draws more on a commitment in an hour than it holds, the hour costs no more than its
  price, the commitment's users share the saving, and there's a warning.
- The platforms' proportions are exact, even where that's slow.
- A line's cost belongs to the month in which it starts. Other months' lines are left out, with a
  warning that counts them and gives the sum of their costs, prepayments and fees included. Half a
  cent rounds away from zero. A sum of 10^15 or more, in either direction, is omitted. That goes by
  the final sum, so huge lines that cancel don't hide it.
- A line's covered units are taken to be even over the part of its time that's in the commitment's
  term, so half an hour gets half as many as a whole one. They count in the month of that time. If
  none of it is in the term, the line is refused, unless it's wholly in other months too.
- A line that ends in the last second of an hour, as at 23:59:59, lasts until the end of that hour.
  One that ends when it starts draws all of its units in that hour.
- A line that names a commitment that wasn't given is refused, unless it's wholly in other months.
- A commitment starts and ends on a whole hour, and its price is in whole cents.
- A commitment's cost so far is rounded to the nearest cent at each month's end, and a month costs
  the difference.
- A line's units in a month, and in each hour, are rounded up at the 18th decimal place.
- A commitment's used cost is rounded down, so part of a cent counts as unused.
- There's a warning if the bill doesn't span a commitment's hours in the month, since those count as
  unused. There's another if a commitment starts or is paid for in the month, and its prepayment
  lines don't come to its `upfront`, since an unmarked purchase would be charged as well as spread.
- There's a warning if a commitment costs something in the month and no line draws on it, since the
  bill's columns for it may be misnamed. Otherwise, if it costs something, there's one for the days
  (in UTC) on which it's in its term for at least an hour and no units are drawn, even if it was
  truly idle. It gives their number and the first. A line of 0 units draws nothing.
- Any units at all keep a day from being idle, with no threshold.
- There's no expected total, so a file that's cut off inside its last cell can go unnoticed.
- There's a warning if a prepayment or a fee touches the month and starts after its commitment has
  ended. It's still charged to nobody, since it may be a late invoice. A renewal needs a name of its
  own.
- A prepayment that starts in the month, for a commitment that started in an earlier one, gets a
  warning even if it's 0 or is refunded, and even if the commitment has ended. A fee doesn't.
- A commitment's fees due are its `price` less its `upfront`, divided among months and rounded as the
  price is. There's a warning if its fee lines that start in the month, summed and rounded to cents,
  differ from that by more than 0.01, even if there are none.
- The report has `Less commitment fees` if a fee line starts in the month, even one of 0. Charges,
  prepayments and fees are each rounded once, and `Billed` is the sum of the three.
- A FOCUS `Unused` row changes no warning either: it isn't counted among other months' lines, and
  doesn't make the bill span its hours. It may be outside its commitment's term. One that costs
  something is refused in any month.
- A FOCUS `Usage` row with status `Used` or `Unused` is refused if the bill has no column for
  `CommitmentDiscountId`, just as if that were blank. Only a `Usage` row can draw on a commitment, so
  a `Credit` or a `Tax` that's marked `Used` is an ordinary line.
- FOCUS's categories and frequencies are compared with their case, and so is the status of a row that
  names a commitment. A status, frequency or quantity that a row's kind doesn't need isn't read.
- A JSON tag loses the whitespace around its key and value, and a repeated key keeps each of its
  values, as in our own format. The unassigned list writes it as `key=value`, with nothing escaped.
- A platform's use of itself is ignored, and usage rows for the same platform and user are added up.
- Platform cost that can reach no team, as in a closed loop or with no usage, is unassigned.
- There's a warning if no rule has a platform as its owner, since its name may be misspelled.
- There's no list of teams. A `user` or `buyer` that's neither a platform nor any rule's owner gets
  one warning, however often it's named, and even if it pays nothing in the month.
- The overhead's name is checked once the owners and usage are read, before the commitments and the
  bill. If its rules claim no line and it has no other cost, nothing changes, and there's no warning.
- Spare cents go to the largest fractions, and then by name. The order of the lines doesn't matter.
- Names and tags are compared exactly, with their case, but without the whitespace around them.
- A line break has to be written as its format says: inside quotes in CSV, and as `\n` or `\r` in a
  JSON string. A CR on its own outside quotes is refused, as is JSON that isn't valid.
- A rule with no conditions claims every line, and loses to any other that does.
- Two rules, or two commitments, can't have the same name.
- An option can't be given twice. Several files of owners, commitments or usage have to be joined.
- Bills' names are compared as they're written, so `a.csv` and `./a.csv` are both read and counted.
- Two parts' first lines are compared as they were read, so their formats, how a time or a cost is
  written, and the order or repeats of tags don't matter. Nor do their kinds, commitments or units.
  A part with no lines matches none. These warnings come before the others.
- The bill's other columns are ignored, but one that differs from a missing column only in capitals
  or punctuation, such as `Kind` or `Covered Units`, is refused. The other files may add only `note`,
  so that a misspelled column is refused.
- Identical billing lines are all counted.
- Digits past the 18th decimal place are dropped. Each number has to be below 10^19, as do the units
  drawn on a commitment, and the month's amounts and the commitments' prices, added without their
  signs, below 10^15.
- An earlier month's line that `--show unassigned` lists for its units isn't in the report's `Lines`
  or `First line`, and still counts in the warning about other months' lines.
- `--show unassigned` prints as it reads, so a bad line or a missing part ends the list early, with
  exit code 1.
- The report replaces control characters in names, but the CSV outputs keep them.
