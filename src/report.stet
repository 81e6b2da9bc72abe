// Lays a statement out for a person to read.
import unicode
import ./holders { Reason }
import ./ledger { Ledger }
import ./numbers { grouped_text }
import ./statement { Books, CommitmentCost, Costs, Statement, Transfer }

pub fn text(ledger: Ledger, statement: Statement) -> Text {
  sections = [
    "Cloud costs for {ledger.month}\n",
    teams_table(statement),
    unassigned_table(ledger, statement.books),
    platforms_table(statement.transfers),
    commitments_table(statement.commitment_costs),
    reconciliation(ledger, statement),
  ]
  sections.filter(section => not section.is_empty()).join("\n")
}

pub fn explain(reason: Reason) -> Text {
  match reason {
    :contested(rule_names) => "claimed equally by rules {rule_names.map(quoted).join(" and ")}"
    :unclaimed(account, service) => "no rule: account {quoted(account)}, service {quoted(service)}"
    :reaches_no_team(platform) => "part of platform {quoted(platform)} that no team uses"
    :no_buyer(commitment) => "unused part of commitment {quoted(commitment)}, which has no buyer"
  }
}

fn quoted(name: Str) -> Text { "\"{name}\"" }

pub fn teams_by_cost(books: Books) -> List<MapEntry<Text, Costs>> {
  books.owners.entry_list().sorted_by(team => (-team.value.total(), team.key[..]))
}

pub fn unassigned_by_cost(books: Books) -> List<MapEntry<Reason, Costs>> {
  books.unassigned.entry_list().sorted_by(item => (-item.value.total(), explain(item.key)))
}

fn sum(parts: [Costs]) -> Costs {
  var total = Costs {}
  for costs in parts { total.add(costs) }
  total
}

fn costs_row(label: Str, costs: Costs) -> List<Text> {
  [Text(label)] + [costs.direct, costs.shared, costs.unused, costs.total()].map(grouped_text)
}

fn teams_table(statement: Statement) -> Text {
  teams = sum(statement.books.owners.values())
  unassigned = sum(statement.books.unassigned.values())

  var rows: List<List<Text>> = [["Team", "Direct", "Shared", "Unused prepaid", "Total"]]
  for team in teams_by_cost(statement.books) { rows.push(costs_row(team.key, team.value)) }
  rows.push([])
  rows.push(costs_row("All teams", teams))
  rows.push(costs_row("Unassigned", unassigned))
  rows.push(costs_row("Spread cost", sum([teams, unassigned])))
  unicode.format_table(rows, [:left, :right, :right, :right, :right])
}

fn unassigned_table(ledger: Ledger, books: Books) -> Text {
  if books.unassigned.is_empty() { return "" }

  var rows: List<List<Text>> = [["Unassigned", "Lines", "First line", "Why"]]
  for item in unassigned_by_cost(books) {
    (count, first) = match ledger.tallies.get(:nobody(item.key)) {
      some(tally) => (tally.line_count.with_commas(), "{tally.first_line}")
      none => ("", "")
    }

    rows.push([grouped_text(item.value.total()), count, first, explain(item.key)])
  }

  unicode.format_table(rows, [:right, :right, :right])
}

fn platforms_table(transfers: [Transfer]) -> Text {
  if transfers.is_empty() { return "" }

  var rows: List<List<Text>> = [["Platform", "Paid for by", "Shared", "Unused prepaid"]]
  for transfer in transfers.sorted_by(part => (part.platform[..], -part.costs.total())) {
    amounts = [transfer.costs.shared, transfer.costs.unused].map(grouped_text)
    rows.push([transfer.platform, transfer.team else "(unassigned)"] + amounts)
  }

  unicode.format_table(rows, [:left, :left, :right, :right])
}

fn commitments_table(commitment_costs: [CommitmentCost]) -> Text {
  var rows: List<List<Text>> = [["Commitment", "Buyer", "Used", "Unused", "This month"]]
  for cost in commitment_costs {
    if cost.total() == 0 { continue }
    amounts = [cost.used, cost.unused, cost.total()].map(grouped_text)
    rows.push([cost.name, cost.buyer else ""] + amounts)
  }

  if rows.size == 1 {
    ""
  } else {
    unicode.format_table(rows, [:left, :left, :right, :right, :right])
  }
}

// Shows how the spread cost differs from what the cloud billed.
fn reconciliation(ledger: Ledger, statement: Statement) -> Text {
  if statement.commitment_costs.is_empty() { return "" }

  prepaid = numbers.nearest_cents(ledger.prepaid.values().sum())
  fees = numbers.nearest_cents(ledger.fees.values().sum())
  this_month = statement.commitment_costs.sum(cost => cost.total())
  var rows: List<List<Text>> = [
    ["Billed", grouped_text(statement.charged + prepaid + fees)],
    ["Less prepayments", grouped_text(-prepaid)],
  ]
  if not ledger.fees.is_empty() { rows.push(["Less commitment fees", grouped_text(-fees)]) }
  rows.push(["Plus this month of commitments", grouped_text(this_month)])
  rows.push(["Spread cost", grouped_text(statement.charged + this_month)])
  unicode.format_table(rows, [:left, :right])
}
