// Signs that the files don't belong together. The report still balances, but may mislead.
import time
import ./commitments { Commitment, Drawdown }
import ./copies { PossibleCopy }
import ./ledger { Ledger }
import ./numbers { grouped_text }
import ./ownership { Rulebook }
import ./platforms { Usage }

// Every warning, in the order in which they're printed. Each has a function below, in that order.
pub fn find(
  possible_copies: [PossibleCopy],
  ledger: Ledger,
  usages: [Usage],
  rulebook: Rulebook,
) -> List<Text> {
  // A whole day of a commitment is never charged as unused without a warning.
  claim every _, drawdown in ledger.drawdowns {
    every day: Int {
      if drawdown.cost() > 0 and drawdown.is_idle_on(day) {
        about_idle_time(drawdown, ledger.month) is some(warning) and result.has(warning)
      }
    }
  }

  var found = possible_copies.map(about_copy)
  add(edit found, about_no_charges(ledger))
  add(edit found, about_other_months(ledger))
  add(edit found, about_short_bill(ledger))
  for _, drawdown in ledger.drawdowns {
    invariant every name, done in ledger.drawdowns {
      every day: Int {
        if not _rest.has(name) and done.cost() > 0 and done.is_idle_on(day) {
          about_idle_time(done, ledger.month) is some(warning) and found.has(warning)
        }
      }
    }

    add(edit found, about_idle_time(drawdown, ledger.month))
    add(edit found, about_overdrawn_hours(drawdown))
    add(edit found, about_late_payment(drawdown.commitment, ledger))
    add(edit found, about_new_purchase(drawdown.commitment, ledger))
    add(edit found, about_prepayments(drawdown.commitment, ledger))
    add(edit found, about_fees(drawdown.commitment, ledger))
  }

  found + about_names(usages, ledger, rulebook)
}

fn add(edit found: List<Text>, warning: Text?) {
  claim every text: Text {
    found.has(text) == ((old found).has(text) or warning == text)
  }

  if warning is some(text) { found.push(text) }
}

// Identical lines can be real, so a part that's given twice is counted twice.
fn about_copy(found: PossibleCopy) -> Text {
  "{found.part} begins with the same line as {found.original}, so check that it isn't a copy"
}

fn about_no_charges(ledger: Ledger) -> Text? {
  if not ledger.tallies.is_empty() { return none }
  "the bill has no charges for {ledger.month}"
}

// A late correction is among these lines, and is in no report until its own month is run again.
fn about_other_months(ledger: Ledger) -> Text? {
  count = ledger.other_months.line_count
  if count == 0 { return none }
  warning = "left out {count.with_noun("line", "lines")} of other months"
  cents = ledger.other_months.cents() else return warning
  "{warning}, costing {grouped_text(cents)}"
}

fn about_short_bill(ledger: Ledger) -> Text? {
  if not ledger.drawdowns.any((_, drawdown) => outlasts_bill(drawdown, ledger)) { return none }
  "the bill doesn't span the month, and commitments count as unused where it's silent"
}

fn outlasts_bill(drawdown: Drawdown, ledger: Ledger) -> Bool {
  active = drawdown.commitment.term.overlap(ledger.hours) else return false
  seen = ledger.hours_seen else return true
  active.start < seen.start or active.end > seen.end
}

// What's missing from a bill looks just like time in which a commitment was idle.
fn about_idle_time(drawdown: Drawdown, month: time.YearMonth) -> Text? {
  claim every day: Int {
    if drawdown.cost() > 0 and drawdown.is_idle_on(day) { result is not none }
  }

  if drawdown.cost() == 0 { return none }

  // The bill's columns for commitments are optional, so they may be there under other names.
  name = drawdown.commitment.name
  if drawdown.drawn == 0 {
    return "no line has covered_units of {name}, so it all counts as unused"
  }

  days = drawdown.idle_days()
  first = try days.first()
  "no line draws on {name} on {days.size.with_noun("day", "days")},"
    + " starting with {month}-{(first + 1).zero_pad(2)}, so check that the bill is whole"
}

fn about_overdrawn_hours(drawdown: Drawdown) -> Text? {
  if not drawdown.is_overdrawn() { return none }
  "in some hours the bill draws more on {drawdown.commitment.name} than its units_per_hour"
}

// A prepayment or a fee is charged to nobody, and no hours are left to spread this one over.
fn about_late_payment(commitment: Commitment, ledger: Ledger) -> Text? {
  if not ledger.paid_after_term.has(commitment.name) { return none }
  "{commitment.name} is prepaid after its term, so a renewal may be missing"
}

// A renewal under the old name is charged to nobody too, but looks just like a late invoice.
fn about_new_purchase(commitment: Commitment, ledger: Ledger) -> Text? {
  Commitment { name, term, .. } = commitment
  if not ledger.prepaid.has(name) or term.start >= ledger.hours.start { return none }
  "{name} started in {term.first_month()}, so this month's prepayment for it may be a new"
    + " purchase, which needs a name of its own"
}

// A purchase that isn't marked as a prepayment would be charged on top of being spread. The upfront
// is paid just once, so most months have nothing to compare. When one does, it has to be exact.
fn about_prepayments(commitment: Commitment, ledger: Ledger) -> Text? {
  Commitment { name, term, upfront, .. } = commitment
  paid = numbers.nearest_cents(ledger.prepaid.get(name) else 0)
  is_due = ledger.hours.has(term.start) or paid != 0
  if not is_due or paid == upfront { return none }
  "{name} is due {grouped_text(upfront)} up front, but this month's prepayment lines for it"
    + " come to {grouped_text(paid)}"
}

// Unlike prepayments, fees are compared in every month. They may be a cent off, since what's due is
// a rounded share of the term's.
fn about_fees(commitment: Commitment, ledger: Ledger) -> Text? {
  paid = numbers.nearest_cents(ledger.fees.get(commitment.name) else 0)
  due = commitment.fees_due_in(ledger.hours)
  if (paid - due).abs() <= 1 { return none }
  "{commitment.name} is due {grouped_text(due)} in fees, but this month's fee lines for it"
    + " come to {grouped_text(paid)}"
}

// If a platform's name is misspelled, its costs are reported as those of a team. If a user's or a
// buyer's is, it becomes a team, and takes what another should pay.
fn about_names(usages: [Usage], ledger: Ledger, rulebook: Rulebook) -> List<Text> {
  users = usages.map(usage => usage.user)
  buyers = ledger.drawdowns.filter_map((_, drawdown) => drawdown.commitment.buyer)

  var known = Set.of(rulebook.rules.map(rule => rule.owner)), found = List<Text>()
  for name in usages.map(usage => usage.platform) {
    if known.add(name) { found.push("no rule has the platform {name} as its owner") }
  }

  for name in users + buyers {
    if known.add(name) { found.push("no rule has the team {name} as its owner") }
  }

  found
}
