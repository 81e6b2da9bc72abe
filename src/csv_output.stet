// The outputs that are CSV. Names come from the bill, so none may run as a formula.
import csv
import ./holders { Reason }
import ./ledger { Line }
import ./numbers { Fine, Millionths, plain_text }
import ./report
import ./statement { Books, Costs }

// A row for each team, and then one with no team for each unassigned amount.
pub fn totals(books: Books) -> Text {
  var output = row(["team", "direct", "shared", "unused_prepaid", "total", "why_unassigned"])
  for team in report.teams_by_cost(books) { output += totals_row(team.key, team.value, "") }
  for item in report.unassigned_by_cost(books) {
    output += totals_row("", item.value, report.explain(item.key))
  }

  output
}

fn totals_row(team: Str, costs: Costs, why: Str) -> Text {
  amounts = [costs.direct, costs.shared, costs.unused, costs.total()].map(plain_text)
  row([Text(team)] + amounts + [Text(why)])
}

pub fn unassigned_header() -> Text {
  row(["line", "account", "service", "resource", "tags", "cost", "covered_cost", "why_unassigned"])
}

pub fn unassigned_row(line: Line, cost: Fine, covered_cost: Millionths, reason: Reason) -> Text {
  row([
    "{line.place}",
    line.account,
    line.service,
    line.resource,
    line.tags.map(tag => "{tag.key}={tag.value}").join(";"),
    numbers.exact_text(cost),
    numbers.millionths_text(covered_cost),
    report.explain(reason),
  ])
}

fn row(cells: [Text]) -> Text {
  var writer = csv.Writer.for_people(',', line_ending: :lf)
  writer.write_row(cells)
  writer.take_text()
}
