# Notes

## Open questions about the spec
None.

## Rules that must always hold
1. Team totals plus the unassigned amount equal the month's spread cost, to the cent.
2. A line claimed by two equally specific rules stays unassigned, with both rules named. No team
   pays for a line unless its rule is the one most specific match.
3. Unused commitment is never passed off as a team's usage, even by way of a platform, the overhead
   or the cloud's own rows for it. Nor is a FOCUS row that says it used a commitment ever taken for
   ordinary usage.
4. A commitment is counted once: its months add up to its price, and how it's paid for, up front,
   monthly or both, changes nobody's costs.
5. A platform's cost is passed on in full, by usage, even when platforms use each other. A team that
   uses a platform neither itself nor through another pays nothing for it, apart from its part of an
   overhead that does.
6. The overhead is passed on in full, and changes neither the spread cost nor another team's direct
   cost.
7. Input that can't be understood stops the report. No line is dropped without a word.
8. If no hour is overdrawn, the listed lines' `cost` and `covered_cost` add up, apart from rounding,
   to the report's unassigned direct cost.
9. A whole day of a commitment is never charged as unused without a warning, and no warning changes
   a figure.
10. The same charges give every team the same costs, in either format and any order, however they're
    divided among files.
11. A line break around a heading or a value does just what a space there does.

## Other rules

### Reading
- An option can't be given twice, and nor can a bill's name, which is compared as it's written.
- Names and tags are compared with their case. Two rules, or two commitments, can't share a name.
- A line break has to be inside quotes in CSV, and written as `\n` or `\r` in a JSON string.
- A bill's column that differs from a missing one only in capitals or punctuation, such as `Kind`, is
  refused. The other files may add only the column `note`.
- Digits past the 18th decimal place are dropped. Each number has to be below 10^19, as do the units
  drawn on a commitment. The month's amounts and the commitments' prices, added without their signs,
  have to be below 10^15.

### FOCUS
- `NULL` or `null` is blank, and a time may also be `2026-12-01 09:00:00` or `2026-12-01T09:00Z`.
- In `Tags`, a number or a boolean counts as written, null is an empty value, and a repeated key keeps
  each of its values. The unassigned list writes a tag as `key=value`, with nothing escaped.
- `ChargeCategory` is `Usage`, `Purchase`, `Tax`, `Credit` or `Adjustment`. Categories, frequencies
  and statuses are compared with their case, and a cell that a row's kind doesn't need isn't read.
- The refusals of a status with no id, and of an `Unused` row that costs something, apply in any month.
  The first applies in any capitals too.
- An `Unused` row counts toward no warning, and may be outside its commitment's term.

### Commitments
- A commitment starts and ends on a whole hour. Its `price` and `upfront` are in whole cents, and the
  `upfront` is from 0 to the price.
- Its cost so far is rounded to the nearest cent at each month's end, and a month costs the
  difference. Fees fall due in the same way. The used part of a month's cost is rounded down.
- A line's covered units are even over the part of its time that's in the term, and count in the month
  of that time. In each month and hour, they're rounded up at the 18th decimal place.
- A line that ends in the last second of an hour, as at 23:59:59, lasts until the end of that hour.
  One that ends when it starts draws all of its units in that hour.
- Unless it's wholly in other months, a line is refused if it names a commitment that wasn't given, or
  draws on one wholly outside its term.

### Platforms and the overhead
- A platform's use of itself is ignored, and usage rows for the same platform and user are added up.
- The overhead is divided after the platforms, even if it's negative, and its owner has no row among
  the teams. If it has no costs, nothing changes and there's no warning.
- Its name has to be some rule's owner, and can't be a platform. Otherwise the exit code is 2. That's
  checked before the commitments and the bill are read.

### What's printed
- Spare cents go to the largest fractions, and then by name.
- Charges, prepayments and fees are each rounded once, and `Billed` is the sum of the three. The report
  has `Less commitment fees` if a fee line starts in the month, even one of 0.
- If the bill has several files, a line is named as in `part2.csv:3`.
- The unassigned list is the same with `--overhead`. It's printed as it's read, so a bad line or a
  missing part ends it early, with exit code 1. Half a millionth of `covered_cost` rounds up.
- An earlier month's line is listed, with a `cost` of 0, if any of its units fall in this month. It
  isn't in the report's `Lines` or `First line`, and still counts as another month's.
- The report replaces control characters in names, but the CSV outputs keep them.

### Warnings
They're given in this order, with 5 to 9 for one commitment at a time.
1. A part's first line has the same times, account, service, resource, tags and cost as an earlier
   part's, however those are written. The warning names the earliest such part.
2. The bill has no charges for the month.
3. Some lines start in other months. The warning counts them and sums their costs, payments included,
   with half a cent rounded away from zero. It omits a final sum of 10^15 or more, of either sign.
4. The bill doesn't span a commitment's hours in the month.
5. A commitment costs something in the month, and no line draws on it, or none does on some days (in
   UTC) that have an hour of its term. The warning counts the days, and gives the first.
6. The bill overdraws some of its hours, by enough to change its cost.
7. A prepayment or a fee for it touches the month, and starts after its term. There's a second warning
   if a prepayment starts in the month, even one of 0, and the commitment started in an earlier one.
   Either could be a late invoice, or a renewal, which needs a name of its own.
8. It starts or is prepaid in the month, and the month's prepayments don't come to its `upfront`.
9. The month's fee lines for it, summed and rounded, are more than 0.01 from what's due, even if there
   are none. Equal monthly instalments get this too, since months differ in length.
10. A platform is no rule's owner, or a `user` or a `buyer` is neither that nor a platform. Each name
    gets one warning, even if it pays nothing, and keeps its costs. Giving it a rule ends the warning.
