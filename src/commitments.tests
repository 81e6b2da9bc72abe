import ./samples { commitment, number }

// Each draw has an owner, the hours at which it starts and ends, and its units.
fn drawdown(plan: Commitment, draws: [(Str, Int, Int, Str)]) -> Drawdown {
  var found = Drawdown.new(plan, Span.of_month(samples.month()))
  for (owner, start, end, units) in draws {
    _ = found.draw(:owner(owner), samples.whole_hours(start, end), number(units))
  }

  found
}

fn cents_of(found: Drawdown) -> (List<Cents>, Cents) {
  (found.shares().values(), found.unused_cost())
}

test "the months add up to the price" {
  plan = commitment(10_000, 0, 30)
  expect [-10, 0, 10, 20, 30].map(start => plan.cost_in(Span { start, end: start + 10 }))
    == [0, 3333, 3334, 3333, 0]
}

test "users pay for their units, and the rest is unused" {
  found = drawdown(commitment(1000, 0, 10), [("b", 0, 1, "0.5"), ("a", 0, 4, "2")])
  expect cents_of(found) == ([200, 50], 750)
  expect not found.is_overdrawn()
}

test "a commitment that nobody drew on is all unused" {
  expect cents_of(drawdown(commitment(1000, 0, 10), [])) == ([], 1000)
  expect cents_of(drawdown(commitment(1000, 0, 10), [("a", 0, 1, "0")])) == ([], 1000)
  expect cents_of(drawdown(commitment(1000, 800, 900), [])) == ([], 0)
}

test "an idle hour can't pay for a busy one" {
  found = drawdown(commitment(1000, 0, 10), [("a", 0, 1, "6"), ("b", 0, 1, "2")])
  expect cents_of(found) == ([75, 25], 900)
  expect found.is_overdrawn()
}

test "daily lines that don't divide evenly can use all of a commitment" {
  found = drawdown(commitment(2400, 0, 24), [("a", 0, 24, "10"), ("b", 0, 24, "14")])
  expect cents_of(found) == ([1000, 1400], 0)
  expect not found.is_overdrawn()
}

test "part of a cent stays unused" {
  expect cents_of(drawdown(commitment(100, 0, 1), [("a", 0, 1, "0.999")])) == ([99], 1)
}

test "a line's units are in the hours of the term, and count in the month of those hours" {
  expect cents_of(drawdown(commitment(1000, 14, 24), [("a", 0, 24, "10")])) == ([1000], 0)
  expect cents_of(drawdown(commitment(1000, 740, 750), [("a", 742, 750, "4")])) == ([100], 300)
  expect cents_of(drawdown(commitment(1000, -5, 5), [("a", -2, 2, "4")])) == ([200], 300)
}

test "a draw outside the term, or too large to count, is refused" {
  plan = commitment(1000, 0, 10)
  expect drawdown(plan, [("a", 10, 11, "1")]) fails :outside_term
  expect drawdown(plan, [("a", 0, 1, "9e18"), ("a", 1, 2, "9e18")]) fails :too_many_units
}

test "the largest numbers that can be read don't overflow" {
  plan = Commitment { ..commitment(99_999_999_999_999_999, 0, 744), units_per_hour: number("9e18") }
  expect cents_of(drawdown(plan, [("a", 0, 744, "9e18")]))
    == ([134_408_602_150_537], 99_865_591_397_849_462)
}

test "the most units that can be read fit in the shortest line, and in the longest" {
  plan = commitment(1000, 0, 10)
  var found = Drawdown.new(plan, Span.of_month(samples.month()))
  (period, unused) =
    each((Period { start: 5, end: 6 }, 900), (samples.whole_hours(-100_000_000, 100_000_000), 0))
  _ = found.draw(:owner("a"), period, number("9e18"))
  expect found.unused_cost() == unused
}
