import ./ledger { Line }
import ./platforms { Usage }
import ./samples { commitment, line, number }

fn statement_of(lines: [Line], plans: [Commitment] = [], usages: [Usage] = []) -> Statement {
  var ledger = Ledger.new(samples.month())
  for plan in plans { ledger.add_commitment(plan) }
  for each_line in lines { _ = ledger.add(each_line, samples.rulebook()) }
  Statement.of(ledger, platforms.final_payers(usages))
}

test "fractions of a cent are added up before they're rounded" {
  statement = statement_of([line("a", "0.004"), line("b", "0.003"), line("both", "1.003")])
  expect statement.charged == 101
  expect statement.books.owners == Map.of_pairs([("a", Costs { direct: 1 }), ("b", Costs {})])
  expect statement.books.unassigned[:contested(["one", "two"])] == Costs { direct: 100 }
}

test "the order of the lines doesn't decide who gets a spare cent" {
  lines = [line("b", "0.005"), line("a", "0.005")]
  expect statement_of(lines).books == statement_of(lines.reversed()).books
}

expect statement_of([]).charged == 0

fn covered(account: Str, cost: Str, units: Str) -> Line {
  Line { ..line(account, cost), kind: :covered("plan", number(units)) }
}

test "a prepayment is spread in place of its purchase, and the buyer has what went unused" {
  purchase = Line { ..line("a", "10"), kind: :prepayment("plan") }
  statement = statement_of(
    [purchase, covered("a", "0.07", "0.5"), covered("both", "0", "0.25")],
    [commitment(1000, 0, 10)],
  )
  expect statement.charged == 7
  shares = Map.of_pairs([(Holder.owner("a"), 50), (Holder.nobody(:contested(["one", "two"])), 25)])
  expect statement.commitment_costs
    == [CommitmentCost { name: "plan", buyer: "c", used: 75, unused: 925, shares }]
  expect statement.books == Books {
    owners: Map.of_pairs([("a", Costs { direct: 57 }), ("c", Costs { unused: 925 })]),
    unassigned: Map.of_pairs([(Reason.contested(["one", "two"]), Costs { direct: 25 })]),
  }
}

test "with no buyer, what went unused is unassigned" {
  books = statement_of([covered("a", "0", "1")], [commitment(1000, 0, 10, none)]).books
  expect books.owners["a"] == Costs { direct: 100 }
  expect books.unassigned[:no_buyer("plan")] == Costs { unused: 900 }
}

test "a line that began last month still draws on this month's hours" {
  late = Line { ..line("a", "50", -2, 2), kind: :covered("plan", number("4")) }
  expect statement_of([late], [commitment(1000, -5, 5)]).books.owners["a"] == Costs { direct: 200 }
}

test "a platform's unused commitment reaches its users as unused" {
  usages = [
    Usage { platform: "c", user: "a", amount: 2 },
    Usage { platform: "c", user: "b", amount: 1 },
  ]
  statement =
    statement_of([covered("c", "0", "1"), line("a", "5")], [commitment(1000, 0, 10)], usages)
  expect statement.books.owners == Map.of_pairs([
    ("a", Costs { direct: 500, shared: 67, unused: 600 }),
    ("b", Costs { shared: 33, unused: 300 }),
  ])
}

test "the overhead's spare cent goes by name, whatever the order of the books" {
  // The team a has only what it's passed by a platform, so it enters the books after b.
  var statement = statement_of(
    [line("b", "10"), line("c", "0.01")],
    [commitment(1000, 0, 10, "platform")],
    [Usage { platform: "platform", user: "a", amount: 1 }],
  )
  expect statement.books.owners.keys() == ["b", "c", "a"]

  statement.divide_overhead("c")
  expect statement.books.owners
    == Map.of_pairs([("a", Costs { shared: 1, unused: 1000 }), ("b", Costs { direct: 1000 })])
}

test "the overhead's unused commitment stays unused, whether it or its platform bought it" {
  var statement = statement_of(
    [line("a", "20"), line("b", "10"), covered("c", "0", "1")],
    [commitment(1000, 0, 10, each<Text>("c", "platform"))],
    [Usage { platform: "platform", user: "c", amount: 1 }],
  )
  statement.divide_overhead("c")
  expect statement.books.owners == Map.of_pairs([
    ("a", Costs { direct: 2000, shared: 67, unused: 600 }),
    ("b", Costs { direct: 1000, shared: 33, unused: 300 }),
  ])
}

test "a credit that cancels the overhead's unused commitment doesn't hide it" {
  var statement = statement_of([line("a", "1"), line("c", "-10")], [commitment(1000, 0, 10)])
  statement.divide_overhead("c")
  expect statement.books.owners
    == Map.of_pairs([("a", Costs { direct: 100, shared: -1000, unused: 1000 })])
}

test "an overhead of nothing leaves no row and no parts" {
  others = each<List<Line>>([], [line("a", "1")])
  var statement = statement_of(others + each<List<Line>>([], [line("c", "0")]))
  statement.divide_overhead("c")
  expect statement.books == statement_of(others).books and statement.transfers.is_empty()
}

test "the largest overhead is divided exactly" {
  var statement =
    statement_of([line("a", "4e14"), line("b", "0.01"), line("c", "599999999999999.98")])
  statement.divide_overhead("c")
  expect statement.transfers.map(part => part.costs.shared) == [59_999_999_999_999_997, 1]
}
