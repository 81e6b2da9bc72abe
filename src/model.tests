// Compares the whole command with a slow model in floats, which shares none of its code.
import csv
import time
import server/scenarios { run_command, write_file }
import ./main

// With so few values, rules often tie and platforms often form loops.
type Word = x | y
type Owner = a | b | p | q | r
type Platform = p | q | r
type Hour = Int where -3 <= it <= 5  // from the start of December 2026
type Length = Int where 1 <= it <= 4
type Small = Int where 0 <= it <= 5

data Rule { owner: Owner, account: Word?, resource: Word?, tag: Word? }

data Line {
  start: Hour,
  length: Length,
  account: Word,
  resource: Word,
  tag: Word,
  mills: i32,
  units: Small,
}

data Plan { buyer: Owner?, start: Hour, length: Length, units_per_hour: Length }
data Use { platform: Platform, user: Owner, amount: Small }
data World { rules: List<Rule>, lines: List<Line>, plan: Plan, usage: List<Use> }

const plan_hourly_cents = 100_000
const nobody = ""

fn Plan.hours(self) -> List<Int> { List.filled_by(2 * @length, offset => @start + offset) }

fn Line.covered_hours(self, plan: Plan) -> List<Int> {
  plan.hours().filter(hour => @start <= hour < @start + @length)
}

fn Line.units_in(self, hour: Int, plan: Plan) -> F64 {
  covered = @covered_hours(plan)
  if covered.has(hour) { F64(@units) / F64(covered.size) } else { 0.0 }
}

fn Rule.rank(self) -> Int {
  11 * Int(@resource is not none) + Int(@account is not none) + Int(@tag is not none)
}

fn owner_of(line: Line, rules: [Rule]) -> Text {
  matching = rules.filter(
    rule => (rule.account else line.account) == line.account
      and (rule.resource else line.resource) == line.resource
      and (rule.tag else line.tag) == line.tag
  )
  best = matching.filter(rule => matching.all(other => other.rank() <= rule.rank()))
  if best.size == 1 { best[0].owner.name } else { nobody }
}

// Each owner's own usage and unused commitment, in cents.
fn own_costs(world: World) -> (Map<Text, F64>, Map<Text, F64>) {
  var usage = Map<Text, F64>(), unused = Map<Text, F64>(), drawn = 0.0, used = 0.0
  plan = world.plan
  hours = plan.hours().filter(hour => hour >= 0)
  for hour in hours {
    demand = world.lines.sum(line => line.units_in(hour, plan))
    drawn += demand
    used += min(demand / F64(plan.units_per_hour), 1.0) * F64(plan_hourly_cents)
  }

  unused[plan.buyer?.name else nobody] = F64(hours.size * plan_hourly_cents) - used
  for line in world.lines {
    edit cents = usage.get_or_insert(owner_of(line, world.rules), 0.0)
    if line.start >= 0 { cents += F64(line.mills) / 10.0 }
    if drawn > 0.0 {
      cents += used * hours.sum(hour => line.units_in(hour, plan)) / drawn
    }
  }

  (usage, unused)
}

// Hands each platform's costs to its users again and again. What never leaves is nobody's.
fn passed_on(own: Map<Text, F64>, usage: [Use]) -> Map<Text, F64> {
  var steps = Map<(Text, Text), F64>(), names = Owner.all.map(owner => Text(owner.name))
  for from in names {
    total = usage.sum(use => if use.platform.name == from { use.amount } else { 0 })
    for to in names {
      amount = usage.sum(use => if use.platform.name == from and use.user.name == to {
        use.amount
      } else {
        0
      })

      steps[(from, to)] = if total == 0 { F64(Int(from == to)) } else { F64(amount) / F64(total) }
    }
  }

  // Each round doubles the number of hand-overs.
  for _ in 0..20 {
    before = steps
    for (from, to), edit part in steps {
      part = names.sum(via => before[(from, via)] * before[(via, to)])
    }
  }

  var passed = Map<Text, F64>()
  for (from, to), part in steps {
    if is_platform(from, usage) {
      passed.get_or_insert(if is_platform(to, usage) { nobody } else { to }, 0.0) += part
        * (own.get(from) else 0.0)
    }
  }

  passed
}

fn is_platform(name: Str, usage: [Use]) -> Bool { usage.any(use => use.platform.name == name) }

fn at(hour: Int) -> Text {
  time.format((time.parse("2026-12-01T00:00:00Z") else panic("it's a time")) + 1h * hour)
}

fn write_files(world: World) {
  var owners = "rule,owner,account,resource,tags\n"
  for number, rule in world.rules {
    tags = rule.tag.map(word => "k={word.name}") else ""
    owners += "{number},{rule.owner.name},{rule.account?.name else ""},{rule.resource?.name else ""},{tags}\n"
  }

  plan = world.plan
  var plans = "commitment,buyer,start,end,price,units_per_hour\nplan,{plan.buyer?.name else ""},"
  plans += "{at(plan.start)},{at(plan.start + plan.hours().size)},"
  plans += "{plan.hours().size * plan_hourly_cents}e-2,{plan.units_per_hour}\n"

  var bill = "start,end,account,service,resource,tags,cost,commitment,covered_units\n"
  for line in world.lines {
    bill += "{at(line.start)},{at(line.start + line.length)},{line.account.name},vm,"
    bill += "{line.resource.name},k={line.tag.name},{line.mills}e-3,"
    bill += if line.covered_hours(plan).is_empty() { ",\n" } else { "plan,{line.units}\n" }
  }

  var usage = "platform,user,amount\n"
  for use in world.usage {
    usage += "{use.platform.name},{use.user.name},{use.amount}\n"
  }

  for (name, text) in [("owners", owners), ("plans", plans), ("bill", bill), ("usage", usage)] {
    write_file(name, text)
  }
}

type Money = Decimal(2)
data Row { team: Text, direct: Money, shared: Money, unused_prepaid: Money, total: Money }
Row is csv.Csv

// The model doesn't round. The command rounds each holder's direct cost three times, by under a
// cent each, and the 8 kinds of line can make 8 holders whose costs end up in one figure.
const tolerance_cents = 24.0

fn check(world: World) {
  scenarios.run(main.main, autostart: false, () => {
    write_files(world)
    run = run_command(
      "bill --month 2026-12 --owners owners --commitments plans --usage usage --show csv"
    )
    expect run.exit_code == 0
    rows = csv.decode<Row>(run.stdout, ',')

    mills = world.lines.sum(line => if line.start >= 0 { Int(line.mills) } else { 0 })
    spread = world.plan.hours().count(hour => hour >= 0) * plan_hourly_cents
    expect rows.sum(row => row.total).units == mills.sign() * ((mills.abs() + 5) / 10) + spread
    expect rows.all(row => row.direct + row.shared + row.unused_prepaid == row.total)
    expect not rows.any(row => is_platform(row.team, world.usage))

    (usage, unused) = own_costs(world)
    shared = passed_on(usage, world.usage)
    shared_unused = passed_on(unused, world.usage)
    for team in Owner.all.map(owner => Text(owner.name)) + [Text(nobody)] {
      if is_platform(team, world.usage) { continue }

      own_rows = rows.filter(row => row.team == team)
      for (found, expected) in [
        (own_rows.sum(row => row.direct), usage.get(team) else 0.0),
        (own_rows.sum(row => row.shared), shared.get(team) else 0.0),
        (
          own_rows.sum(row => row.unused_prepaid),
          (unused.get(team) else 0.0) + (shared_unused.get(team) else 0.0),
        ),
      ] {
        expect (F64(found.units) - expected).abs() < tolerance_cents
      }
    }
  })
}

test "the command agrees with the model" (world: World) with scenarios { check(world) }

// Generated worlds seldom have platforms that both cost something and use each other. These do.
test "the command agrees with the model when platforms are busy" (
  plan: Plan,
  amounts: [[Small; 5]; 3],
) with scenarios {
  var world = World { rules: [], lines: [], plan, usage: [] }
  kinds: List<(Owner, Word, Word)> = [(:p, :x, :x), (:q, :x, :y), (:r, :y, :x), (:a, :y, :y)]
  for (owner, account, tag) in kinds {
    world.rules.push(Rule { owner, account, resource: none, tag })
    world.lines.push(Line {
      start: 0,
      length: 4,
      account,
      resource: :x,
      tag,
      mills: 1_000_001,
      units: 1,
    })
  }

  for platform in Platform.all {
    for user in Owner.all {
      world.usage.push(Use { platform, user, amount: amounts[Int(platform)][Int(user)] })
    }
  }

  check(world)
}
