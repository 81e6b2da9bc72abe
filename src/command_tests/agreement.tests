// Compares all that the command prints, in each of its views, with what the model says it should.
import csv
import server/scenarios
import ./harness { list_header, totals_header, warned }
import ./model { Figures, Model, Party, dollars, grouped, paid_mills }
import ./model_warnings
import ./worlds {
  Bill, Line, Owner, Plan, PlanName, Platform, Rule, Small, Traits, Use, Word, World,
}

type Rows = List<List<Text>>

fn Figures.columns(self) -> List<Int> { [@direct, @shared, @unused, @total()] }

fn Model.spread_cost(self) -> Int { @charged + @plans.sum(plan => plan.cost) }

fn totals_csv(found: Model) -> Rows {
  var rows: Rows = csv.rows(totals_header, ',')
  for party in found.parties() {
    (team, why) = if party.is_unassigned {
      (Text(""), party.label)
    } else {
      (party.label, Text(""))
    }

    rows.push([team] + found.books[party].columns().map(dollars) + [why])
  }

  rows
}

// The month's charges, each with its position among the world's lines, and whose it is.
fn charges(world: World) -> List<(Int, Line, Party)> {
  var found = List<(Int, Line, Party)>()
  for at, line in world.lines {
    if world.is_charge(line) { found.push((at, line, model.party_of(line, world.rules))) }
  }

  found
}

fn unassigned_csv(world: World, bill: Bill) -> Rows {
  var rows: Rows = csv.rows(list_header, ',')
  for at, line in world.lines {
    party = model.party_of(line, world.rules)
    covered = model.covered_millionths(world, line)
    if not party.is_unassigned or not (world.is_charge(line) or covered is not none) { continue }
    cost = "{if world.is_charge(line) { F64(line.mills) / 1000.0 } else { 0.0 }}"
    covered_cost = (F64(covered else 0) / 1e6).to_fixed(6).without_trailing_zeros()
    rows.push([bill.places[at]] + line.traits.cells() + [cost, covered_cost, party.label])
  }

  rows
}

fn summed_row(label: Str, parts: [Figures]) -> List<Text> {
  [Text(label)] + List.filled_by(4, column => grouped(parts.sum(part => part.columns()[column])))
}

fn teams_table(found: Model) -> Rows {
  teams = found.parties().filter(party => not party.is_unassigned)
  others = found.parties().filter(party => party.is_unassigned)

  var rows: Rows = [["Team", "Direct", "Shared", "Unused prepaid", "Total"]]
  for team in teams { rows.push(summed_row(team.label, [found.books[team]])) }
  rows.push(summed_row("All teams", teams.map(party => found.books[party])))
  rows.push(summed_row("Unassigned", others.map(party => found.books[party])))
  rows.push(summed_row("Spread cost", found.books.values()))
  rows
}

// A table with no rows is left out.
fn titled(header: List<Text>, rows: Rows) -> Rows {
  if rows.is_empty() { [] } else { [header] + rows }
}

fn unassigned_table(world: World, bill: Bill, found: Model) -> Rows {
  rows = found.parties().filter(party => party.is_unassigned).map(party => {
    lines = charges(world).filter(charge => charge.2 == party)
    var row: List<Text> = [grouped(found.books[party].total())]
    if lines.first() is some(first) { row += [lines.size.with_commas(), bill.places[first.0]] }
    row + [party.label]
  })

  titled(["Unassigned", "Lines", "First line", "Why"], rows)
}

fn platforms_table(found: Model) -> Rows {
  var rows: Rows = []
  for part in found.transfers.sorted_by(part => (part.platform[..], -part.figures.total())) {
    payer = if part.payer.is_unassigned { Text("(unassigned)") } else { part.payer.label }
    rows.push([part.platform, payer, grouped(part.figures.shared), grouped(part.figures.unused)])
  }

  titled(["Platform", "Paid for by", "Shared", "Unused prepaid"], rows)
}

fn commitments_table(world: World, found: Model) -> Rows {
  rows = found.plans.filter(plan => plan.cost > 0).map(plan => {
    var row: List<Text> = [plan.name.name]
    if world.plans[Int(plan.name)].buyer is some(buyer) { row.push(buyer.name) }
    row + [plan.used, plan.cost - plan.used, plan.cost].map(grouped)
  })

  titled(["Commitment", "Buyer", "Used", "Unused", "This month"], rows)
}

fn reconciliation(world: World, found: Model) -> Rows {
  prepaid = model.nearest_cents(PlanName.all.sum(name => paid_mills(world, :prepayment(name))))
  fees = model.nearest_cents(PlanName.all.sum(name => paid_mills(world, :fee(name))))
  has_fees = world.lines.any(line => world.is_in_month(line.start) and line.kind is :fee(_))
  rows: Rows = [
    ["Billed", grouped(found.charged + prepaid + fees)],
    ["Less prepayments", grouped(-prepaid)],
    ["Less commitment fees", grouped(-fees)],
    ["Plus this month of commitments", grouped(found.plans.sum(plan => plan.cost))],
    ["Spread cost", grouped(found.spread_cost())],
  ]
  rows.filter(row => has_fees or row[0] != "Less commitment fees")
}

fn report(world: World, bill: Bill, found: Model) -> Rows {
  title: Rows = [["Cloud costs for 2026-12"]]
  title
    + teams_table(found)
    + unassigned_table(world, bill, found)
    + platforms_table(found)
    + commitments_table(world, found)
    + reconciliation(world, found)
}

// The cells that aren't blank. The other tests of the command check how they line up.
fn cells_of(printed: Str) -> Rows {
  printed.lines().filter(line => not line.is_empty()).map(line => {
    line.split_text("  ").filter(cell => not cell.is_blank()).map(cell => Text(cell.trim()))
  })
}

fn amount(cell: Str) -> F64 { cell.to_float() else panic("not a number") }

// For each reason, the listed lines account for the direct cost that the report leaves unassigned.
fn check_list_adds_up(list: Rows, totals: Rows, is_overdrawn: Bool) {
  reasons = totals.filter(row => row[0].is_empty()).map(row => row[5])
  for row in list[1..] { expect reasons.has(row[row.size - 1]) }
  for total in totals.filter(row => row[0].is_empty()) {
    lines = list.filter(row => row[row.size - 1] == total[5])
    excess = lines.sum(row => row[5..row.size - 1].sum(cell => amount(cell))) - amount(total[1])

    // The report rounds the lines' costs once. For each of the two commitments, it rounds the used
    // cost down, and then rounds the shares of that.
    expect excess > -0.0301
    expect excess < 0.0501 or is_overdrawn
  }
}

// Wherever its name came from, a team that's charged is one that the rules know, or is warned of.
fn check_teams_are_known(totals: Rows, rules: [Rule], stderr: Str) {
  for team in totals[1..].map(row => row[0]).filter(team => not team.is_empty()) {
    expect rules.any(rule => rule.owner.name == team) or stderr.contains("the team {team} ")
  }
}

fn check(world: World) { check_bill(world, world.whole_bill()) }

fn check_bill(world: World, bill: Bill, overhead: Owner? = none) {
  found = Model.of(world, overhead)
  expect found.books.values().sum(figures => figures.total()) == found.spread_cost()
  stderr = warned(model_warnings.expected(world, bill, found))

  files = worlds.files(world, bill)
  options = overhead.map(owner => "--overhead {owner.name}") else ""
  runs = ["csv", "unassigned", "report"].map(view => {
    files.run("{options} --show {view}", bills: bill.files.keys().join(" "))
  })

  totals = csv.rows(runs[0].stdout, ',')
  list = csv.rows(runs[1].stdout, ',')
  check_teams_are_known(totals, world.rules, runs[0].stderr)
  for run in runs { expect run.exit_code == 0 and run.stderr == stderr }
  check_list_adds_up(list, totals, found.plans.any(plan => plan.is_overdrawn))
  expect totals == totals_csv(found)
  expect list == unassigned_csv(world, bill)
  expect cells_of(runs[2].stdout) == report(world, bill, found)
}

test "the command agrees with the model" (world: World) with scenarios { check(world) }

test "the command agrees with the model in a crowded world" (seed: u64) with scenarios {
  check(World.crowded(seed))
}

// A quick run may try only a few generated inputs, but it always tries all of these.
test "the command agrees with the model in a hundred fixed worlds" with scenarios {
  check(World.crowded(u64(each(0..100))))
}

test "the command agrees with the model when those worlds have two days" with scenarios {
  check(World { ..World.crowded(u64(each(0..100))), edge: :midnight })
}

test "the command agrees with the model in either format, however the bill is divided" (
  world: World,
  seed: u64,
) with scenarios {
  check_bill(world, world.bill_in_parts(seed))
}

test "the command agrees with the model when the fixed worlds' bills are in parts" with scenarios {
  seed = u64(each(0..100))
  world = World.crowded(seed)
  check_bill(world, world.bill_in_parts(seed))
}

test "the command agrees with the model when parts often begin alike" with scenarios {
  seed = u64(each(0..50))
  var world = World.crowded(seed)
  two = copy world.lines[..2]
  for at, edit line in world.lines { line = Line { ..two[at % 2], kind: line.kind } }
  check_bill(world, world.bill_in_parts(seed))
}

fn check_each_overhead(world: World) {
  for owner in Owner.all {
    if model.can_be_overhead(world, owner) { check_bill(world, world.whole_bill(), owner) }
  }
}

test "the command agrees with the model, whichever owner is the overhead" (world: World)
    with scenarios {
  check_each_overhead(world)
}

test "the command agrees with the model when the fixed worlds have an overhead" with scenarios {
  check_each_overhead(World.crowded(u64(each(0..100))))
}

// With three platforms, only one team is left to pay. With one, three are.
test "the command agrees with the model when several teams share the overhead" with scenarios {
  world = World.crowded(u64(each(0..50)))
  check_each_overhead(World { ..world, usage: world.usage.filter(use => use.platform == :p) })
}

test "how commitments are paid for changes nobody's costs" (seed: u64) with scenarios {
  world = World.crowded(seed)
  var unpaid = World { ..world, lines: world.lines.filter(line => not line.is_payment()) }
  for edit plan in unpaid.plans { plan.fifths_upfront = none }

  runs = [world, unpaid].map(it => worlds.files(it, it.whole_bill()).run("--show csv"))
  expect runs[0].exit_code == 0 and runs[0].stdout == runs[1].stdout
}

// Generated worlds seldom have platforms that all cost something and use each other. These do.
test "the command agrees with the model when platforms are busy" (
  plans: [Plan; 2],
  amounts: [[Small; 5]; 3],
) with scenarios {
  var world = World { edge: :opening, rules: [], lines: [], plans, usage: [] }
  kinds: List<(Owner, Word, Word)> = [(:p, :x, :x), (:q, :x, :y), (:r, :y, :x), (:a, :y, :y)]
  for (owner, account, app) in kinds {
    traits = Traits { account, app }
    world.rules.push(Rule { owner, traits })
    world.lines.push(Line {
      start: 0,
      length: 4,
      traits,
      mills: 1_000_001,
      kind: :covered(:first, 1),
    })
  }

  for platform in Platform.all {
    for user in Owner.all {
      world.usage.push(Use { platform, user, amount: amounts[Int(platform)][Int(user)] })
    }
  }

  check(world)
}
