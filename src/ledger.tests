import ./samples { commitment, line, number }

fn ledger_of(lines: [Line]) -> Ledger {
  var ledger = Ledger.new(samples.month())
  ledger.add_commitment(commitment(1000, -10, 800))
  for each_line in lines { _ = ledger.add(each_line, samples.rulebook()) }
  ledger
}

test "lines are added up by holder, without rounding" {
  ledger = ledger_of([line("a", "0.004"), line("both", "2"), line("a", "-1"), line("new", "3")])
  expect ledger.charged == number("4.004")
  expect ledger.tallies[:owner("a")].cost == number("-0.996")
  expect ledger.tallies[:owner("a")].line_count == 2
  expect ledger.tallies[:nobody(:contested(["one", "two"]))].cost == number("2")
  expect ledger.tallies[:nobody(:unclaimed("new", "vm"))].cost == number("3")
}

test "a line belongs to the month in which it starts" {
  ledger = ledger_of([line("a", "1", -1, 5), line("a", "2", 743, 750), line("a", "4", 744, 745)])
  expect ledger.charged == number("2")
  expect ledger.other_months.line_count == 2
}

test "amounts that are too large to count are refused, even if they cancel" {
  expect ledger_of([line("a", "5e14"), line("b", "-5e14")]) fails :too_much_money
  expect ledger_of([line("a", "-9e18")]) fails :too_much_money
}

fn prepayment(name: Str, cost: Str, start: Int, end: Int) -> Line {
  Line { ..line("a", cost, start, end), kind: :prepayment(name) }
}

test "a prepayment counts only in the month in which it starts, and is charged to nobody" {
  ledger = ledger_of([
    prepayment("plan", "1", -1, 800),
    prepayment("plan", "2", 0, 800),
    prepayment("plan", "4", 743, 800),
    prepayment("plan", "8", 744, 800),
  ])
  expect ledger.prepaid == Map.of_pairs([("plan", number("6"))])
  expect ledger.other_months.line_count == 2
  expect ledger.charged == 0 and ledger.tallies.is_empty()
}

test "a prepayment for an unknown commitment is refused, unless it's wholly in other months" {
  expect ledger_of([prepayment("gone", "1", 0, 800)]) fails :unknown_commitment("gone")
  expect ledger_of([prepayment("gone", "1", -1, 1)]) fails :unknown_commitment("gone")
  expect ledger_of([prepayment("gone", "1", -5, 0), prepayment("gone", "1", 744, 800)]) succeeds
}

test "prices and prepayments count toward the limit on amounts too" {
  var ledger = ledger_of([prepayment("plan", "5e14", 0, 1)])
  dear = Commitment { ..commitment(50_000_000_000_000_000, 0, 1), name: "dear" }
  expect ledger.add_commitment(dear) fails :too_much_money
}
