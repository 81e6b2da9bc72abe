# Notes

## Open questions about the spec
- **What makes a rule more specific?** The spec doesn't say. Here a rule that names a resource beats
  any that doesn't, and after that the rule with more conditions wins.
- **What if two equally specific rules name the same owner?** The spec makes no exception, so the
  line stays unassigned, and both rules are named.
- **Whose is unused commitment?** Here it's the buyer's, in a column of its own. If a platform bought
  it, it goes to the platform's users, still as unused. If no buyer is named, it's unassigned.
- **What if the bill says that a commitment covered more in an hour than it holds?** Here the hour
  costs no more than its price, the commitment's users share the saving, and there's a warning.

## Rules that must always hold
1. Team totals plus the unassigned amount equal the month's spread cost, to the cent.
2. A line claimed by two equally specific rules stays unassigned, with both rules named. No team
   pays for a line unless its rule is the one most specific match.
3. Unused commitment is never passed off as a team's usage, even by way of a platform.
4. A prepayment is counted once: its months add up to its price, and its purchase isn't charged too.
5. A platform's cost is passed on in full, by usage, even when platforms use each other. A team that
   uses a platform neither itself nor through another pays nothing for it.
6. Input that can't be understood stops the report. No line is dropped without a word.
