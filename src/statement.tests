import ./ledger { Line }
import ./samples { line }

fn statement_of(lines: [Line]) -> Statement {
  var ledger = Ledger.new(samples.month())
  for each_line in lines { ledger.add(each_line, samples.rulebook()) }
  Statement.of(ledger)
}

test "fractions of a cent are added up before they're rounded" {
  statement = statement_of([line("a", "0.004"), line("b", "0.003"), line("both", "1.003")])
  expect statement.spread_cost == 101
  expect statement.books.owners == Map.of_pairs([("a", Costs { direct: 1 }), ("b", Costs {})])
  expect statement.books.unassigned[:contested(["one", "two"])] == Costs { direct: 100 }
}

test "the order of the lines doesn't decide who gets a spare cent" {
  lines = [line("b", "0.005"), line("a", "0.005")]
  expect statement_of(lines).books == statement_of(lines.reversed()).books
}

expect statement_of([]).spread_cost == 0
