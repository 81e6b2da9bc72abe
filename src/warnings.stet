// Signs that the files don't belong together. The report still balances, but may mislead.
import time
import ./commitments { Drawdown }
import ./copies { PossibleCopy }
import ./ledger { Ledger }
import ./numbers { grouped_text }
import ./ownership { Rulebook }
import ./platforms { Usage }

// Identical lines can be real, so a part that's given twice is counted twice.
pub fn about_copy(found: PossibleCopy) -> Text {
  "{found.part} begins with the same line as {found.original}, so check that it isn't a copy"
}

pub fn about_bill(ledger: Ledger) -> List<Text> {
  // A whole day of a commitment is never charged as unused without a warning.
  claim every _, drawdown in ledger.drawdowns {
    every day: Int {
      if drawdown.cost() > 0 and drawdown.is_idle_on(day) {
        about_idle_time(drawdown, ledger.month) is some(warning) and result.has(warning)
      }
    }
  }

  var found = List<Text>()
  if ledger.tallies.is_empty() { found.push("the bill has no charges for {ledger.month}") }
  if ledger.lines_of_other_months > 0 { found.push(about_other_months(ledger)) }
  if ledger.drawdowns.any((_, drawdown) => outlasts_bill(drawdown, ledger)) {
    found.push("the bill doesn't span the month, and commitments count as unused where it's silent")
  }

  for name, drawdown in ledger.drawdowns {
    if about_idle_time(drawdown, ledger.month) is some(warning) { found.push(warning) }
    if drawdown.is_overdrawn() {
      found.push("in some hours the bill draws more on {name} than its units_per_hour")
    }

    // It's charged to nobody, and no hours are left to spread it over.
    if ledger.paid_after_term.has(name) {
      found.push("{name} is prepaid after its term, so a renewal may be missing")
    }

    // A renewal under the old name is charged to nobody too, but looks just like a late invoice.
    term = drawdown.commitment.term
    if ledger.prepaid.has(name) and term.start < ledger.hours.start {
      found.push(
        "{name} started in {term.first_month()}, so this month's prepayment for it may be a new"
          + " purchase, which needs a name of its own"
      )
    }

    // A purchase that isn't marked as a prepayment would be charged on top of being spread.
    prepaid = numbers.nearest_cents(ledger.prepaid.get(name) else 0)
    upfront = drawdown.commitment.upfront
    if prepaid != upfront and (prepaid != 0 or ledger.hours.has(term.start)) {
      found.push(
        "{name} is due {grouped_text(upfront)} up front, but this month's prepayment lines for it"
          + " come to {grouped_text(prepaid)}"
      )
    }

    fees = numbers.nearest_cents(ledger.fees.get(name) else 0)
    due = drawdown.commitment.fees_due_in(ledger.hours)
    if (fees - due).abs() > 1 {
      found.push(
        "{name} is due {grouped_text(due)} in fees, but this month's fee lines for it"
          + " come to {grouped_text(fees)}"
      )
    }
  }

  found
}

// A late correction is among these lines, and is in no report until its own month is run again.
fn about_other_months(ledger: Ledger) -> Text {
  warning = "left out {ledger.lines_of_other_months.with_noun("line", "lines")} of other months"
  cents = ledger.cents_of_other_months() else return warning
  "{warning}, costing {grouped_text(cents)}"
}

// What's missing from a bill looks just like time in which a commitment was idle.
fn about_idle_time(drawdown: Drawdown, month: time.YearMonth) -> Text? {
  if drawdown.cost() == 0 { return none }

  // The bill's columns for commitments are optional, so they may be there under other names.
  name = drawdown.commitment.name
  if drawdown.drawn == 0 {
    return "no line has covered_units of {name}, so it all counts as unused"
  }

  days = drawdown.idle_days()
  first = try days.first()
  "no line draws on {name} on {days.size.with_noun("day", "days")},"
    + " starting with {month}-{(first + 1).zero_pad(2)}, so check that the bill is whole"
}

fn outlasts_bill(drawdown: Drawdown, ledger: Ledger) -> Bool {
  active = drawdown.commitment.term.overlap(ledger.hours) else return false
  seen = ledger.hours_seen else return true
  active.start < seen.start or active.end > seen.end
}

// If a platform's name is misspelled, its costs are reported as those of a team. If a user's or a
// buyer's is, it becomes a team, and takes what another should pay.
pub fn about_names(usages: [Usage], ledger: Ledger, rulebook: Rulebook) -> List<Text> {
  users = usages.map(usage => usage.user)
  buyers = ledger.drawdowns.filter_map((_, drawdown) => drawdown.commitment.buyer)

  var known = Set.of(rulebook.rules.map(rule => rule.owner)), found = List<Text>()
  for name in usages.map(usage => usage.platform) {
    if known.add(name) { found.push("no rule has the platform {name} as its owner") }
  }

  for name in users + buyers {
    if known.add(name) { found.push("no rule has the team {name} as its owner") }
  }

  found
}
