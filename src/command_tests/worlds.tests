// Small made-up months, and their files.
import random { Rng }
import time
import ./harness { Files, full_bill_header, full_focus_header, full_plans_header, usage_header }

// With so few values, rules often tie and platforms often form loops.
pub type Word = x | y
pub type Owner = a | b | p | q | r
pub type Platform = p | q | r
pub type PlanName = first | second
pub type Hour = Int where -3 <= it <= 5
pub type Length = Int where 1 <= it <= 4
pub type Small = Int where 0 <= it <= 5

// A rule's conditions, or what's true of a line. `app` and `env` are tags.
pub data Traits {
  account: Word? = none,
  service: Word? = none,
  resource: Word? = none,
  app: Word? = none,
  env: Word? = none,
}

pub data Rule { owner: Owner, traits: Traits }
pub type Kind = plain | covered(PlanName, units: Small) | prepayment(PlanName) | fee(PlanName)

pub data Line {
  start: Hour,
  length: Length,
  starts_late: Bool = false,  // by a third of an hour
  ends_early: Bool = false,   // likewise
  traits: Traits,
  mills: i32,
  kind: Kind,
}

pub data Plan {
  buyer: Owner?,
  start: Hour,
  length: Length,
  price: u32,
  units_per_hour: Length,
  fifths_upfront: Small? = none,  // of the price, or none to leave `upfront` blank
}

pub data Use { platform: Platform, user: Owner, amount: Small }

// December 2026 starts at hour 0, or ends at hour 3, or its 16th day starts at hour 2.
pub table Edge | month_start: Int {
  opening      | 0
  closing      | -741
  midnight     | -358
}

pub data World {
  edge: Edge,
  rules: List<Rule>,
  lines: List<Line>,
  plans: [Plan; 2],
  usage: List<Use>,
}

pub fn World.is_in_month(self, hour: Int) -> Bool { 0 <= hour - @edge.month_start < 744 }

pub fn World.day_of(self, hour: Int) -> Int { (hour - @edge.month_start) / 24 + 1 }

pub fn Line.is_payment(self) -> Bool { @kind is :prepayment(_) | :fee(_) }

pub fn World.is_charge(self, line: Line) -> Bool {
  @is_in_month(line.start) and not line.is_payment()
}

pub fn Plan.hours(self) -> List<Int> { List.filled_by(2 * @length, offset => @start + offset) }

pub fn Plan.upfront(self) -> Int { Int(@price) * (@fifths_upfront else 5) / 5 }

pub fn Line.hours(self) -> List<Int> { List.filled_by(@length, offset => @start + offset) }

// How many thirds of one of its hours the line lasts for.
pub fn Line.thirds_in(self, hour: Int) -> Int {
  3 - Int(@starts_late and hour == @start) - Int(@ends_early and hour == @start + @length - 1)
}

// A line that misses the plan's term is written as a plain one, since it would be refused.
pub fn World.covered_hours(self, line: Line, name: PlanName) -> List<Int> {
  if not (line.kind is :covered(named, _) and named == name) { return [] }
  @plans[Int(name)].hours().filter(hour => line.hours().has(hour))
}

pub fn cell(word: Word?) -> Text { word?.name else "" }

// The account, service, resource and tags.
pub fn Traits.cells(self) -> List<Text> {
  tags = [@app.map(word => "app={word.name}"), @env.map(word => "env={word.name}")]
  [cell(@account), cell(@service), cell(@resource), tags.filter_map(tag => tag).join(";")]
}

fn World.period(self, hours: [Int], starts_late: Bool = false, ends_early: Bool = false) -> Text {
  origin = (time.parse("2026-12-01T00:00:00Z") else panic("it's a time")) - 1h * @edge.month_start
  start = origin + 1h * hours[0] + 20m * Int(starts_late)
  end = origin + 1h * (hours[0] + hours.size) - 20m * Int(ends_early)
  "{time.format(start)},{time.format(end)}"
}

fn World.own_row(self, line: Line) -> Text {
  kind: Text = match line.kind {
    :covered(name, units) if not @covered_hours(line, name).is_empty() =>
      "usage,{name.name},{units}"
    :prepayment(name) => "prepayment,{name.name},"
    :fee(name) => "fee,{name.name},"
    else => ",,"
  }

  "{@period(line.hours(), line.starts_late, line.ends_early)},"
    + "{line.traits.cells().join(",")},{line.mills}e-3,{kind}\n"
}

fn World.focus_kind(self, line: Line, edit rng: Rng) -> Text {
  match line.kind {
    :covered(name, units) if not @covered_hours(line, name).is_empty() =>
      "Usage,Usage-Based,{name.name},Used,{units}"
    :prepayment(name) => "Purchase,One-Time,{name.name},NULL,3"
    :fee(name) => "Purchase,Recurring,{name.name},,3"
    else => pick<Text>(edit rng, [
      "Usage,Usage-Based,NULL,NULL,NULL",
      "Purchase,Recurring,,,",
      "Tax,One-Time,first,,",
      "Credit,,second,Used,2",
      "Adjustment,null,null,null,null",
    ])
  }
}

fn World.focus_row(self, line: Line, kind: Str, edit rng: Rng) -> Text {
  full = @period(line.hours(), line.starts_late, line.ends_early).replace(".000", "")
  period =
    pick(edit rng, [full, full.replace(":00Z", "Z"), full.replace("T", " ").replace("Z", "")])
  blank = pick<Text>(edit rng, ["", "NULL", "null"])
  names = line.traits.cells()[..3].map(name => if name.is_empty() { blank } else { name })
  Traits { app, env, .. } = line.traits
  tags = [app.map(word => "'app':'{word.name}'"), env.map(word => "'env':'{word.name}'")]
  object = tags.filter_map(tag => tag).join(",").replace("'", `""`)
  "{period},{names.join(",")},\"\{{object}}\",{line.mills}e-3,USD,{kind}\n"
}

// A world's bill: its files by name, where each of its lines is, and each part's first line.
pub data Bill {
  files: Map<Text, Text> = Map(),
  places: List<Text> = [],
  first_lines: List<(Text, Line)> = [],
}

pub fn World.whole_bill(self) -> Bill {
  var bill = Bill { places: List.filled_by(@lines.size, at => "{at + 2}") }
  bill.files["bill"] = "{full_bill_header}\n" + @lines.map(line => @own_row(line)).join("")
  bill
}

// The same lines in several files of either format, with the cloud's rows for unused commitment
// among them.
pub fn World.bill_in_parts(self, seed: u64) -> Bill {
  var rng = random.new(seed), bill = Bill {}
  ends =
    List.filled_by(rng.between(1, 3), _ => rng.between(0, @lines.size)).sorted() + [@lines.size]
  for at, end in ends {
    is_focus = rng.chance(0.7)
    var rows: List<Text> = [if is_focus { "{full_focus_header}\n" } else { "{full_bill_header}\n" }]
    lines = @lines[bill.places.size..end]
    if lines.first() is some(first) { bill.first_lines.push(("part{at}", first)) }
    for line in lines {
      if is_focus and rng.chance(0.3) {
        unused = "Usage,Usage-Based,{pick(edit rng, PlanName.all).name},Unused,4"
        rows.push(@focus_row(Line { ..some_line(edit rng), mills: 0 }, unused, edit rng))
      }

      kind = @focus_kind(line, edit rng)
      rows.push(if is_focus { @focus_row(line, kind, edit rng) } else { @own_row(line) })
      bill.places.push("part{at}:{rows.size}")
    }

    bill.files["part{at}"] = rows.join("")
  }

  bill
}

pub fn files(world: World, bill: Bill) -> Files {
  var owners = "rule,owner,account,service,resource,tags\n"
  for number, rule in world.rules {
    owners += "{number},{rule.owner.name},{rule.traits.cells().join(",")}\n"
  }

  var plans = "{full_plans_header}\n"
  for name in PlanName.all {
    plan = world.plans[Int(name)]
    plans += "{name.name},{plan.buyer?.name else ""},{world.period(plan.hours())},"
    plans += "{plan.price}e-2,{plan.units_per_hour},"
    plans += if plan.fifths_upfront is none { "\n" } else { "{plan.upfront()}e-2\n" }
  }

  var usage = "{usage_header}\n"
  for use in world.usage {
    usage += "{use.platform.name},{use.user.name},{use.amount}\n"
  }

  Files { owners, plans, usage, others: bill.files.map((name, text) => (name, text)) }
}

fn pick<T: Copy>(edit rng: Rng, choices: [T]) -> T { choices[rng.below(choices.size)] }

fn maybe_word(edit rng: Rng, probability: F64) -> Word? {
  if rng.chance(probability) { pick(edit rng, Word.all) } else { none }
}

fn some_traits(edit rng: Rng, probability: F64) -> Traits {
  Traits {
    account: maybe_word(edit rng, probability),
    service: maybe_word(edit rng, probability),
    resource: maybe_word(edit rng, probability / 2.0),
    app: maybe_word(edit rng, probability),
    env: maybe_word(edit rng, probability),
  }
}

fn some_plan(edit rng: Rng) -> Plan {
  Plan {
    buyer: if rng.chance(0.8) { pick(edit rng, Owner.all) } else { none },
    start: rng.between(-3, 2),
    length: rng.between(1, 4),
    price: u32(rng.below(100_000)),
    units_per_hour: rng.between(1, 4),
  }
}

fn some_line(edit rng: Rng) -> Line {
  plan = pick(edit rng, PlanName.all)
  kind: Kind = match rng.below(8) {
    0 => :prepayment(plan)
    1 | 2 => :plain
    else => :covered(plan, rng.between(0, 5))
  }

  Line {
    start: rng.between(-3, 5),
    length: rng.between(1, 4),
    starts_late: rng.chance(0.3),
    ends_early: rng.chance(0.3),
    traits: some_traits(edit rng, 0.9),
    // Half cents make ties for a spare cent.
    mills: i32(rng.between(-300, 3000) * pick(edit rng, [1, 5, 1005])),
    kind,
  }
}

// A world with plenty of everything, which generated ones seldom have.
pub fn World.crowded(seed: u64) -> World {
  var rng = random.new(seed)
  var world = World {
    edge: pick(edit rng, [Edge.opening, :closing]),
    rules: [],
    lines: [],
    plans: [some_plan(edit rng), some_plan(edit rng)],
    usage: [],
  }

  for _ in 0..rng.between(3, 12) {
    world.rules.push(Rule { owner: pick(edit rng, Owner.all), traits: some_traits(edit rng, 0.35) })
  }

  for _ in 0..rng.between(4, 20) { world.lines.push(some_line(edit rng)) }
  for _ in 0..rng.between(2, 12) {
    platform = pick(edit rng, Platform.all)
    world.usage.push(Use { platform, user: pick(edit rng, Owner.all), amount: rng.between(0, 5) })
  }

  for edit plan in world.plans {
    if rng.chance(0.7) { plan.fifths_upfront = rng.between(0, 5) }
  }

  for _ in 0..rng.between(0, 3) {
    kind = Kind.fee(pick(edit rng, PlanName.all))
    world.lines.push(Line { ..some_line(edit rng), kind })
  }

  world
}
