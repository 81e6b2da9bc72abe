// A slow model of README.md and NOTES.md, which shares none of the command's code. It rounds as
// they say, so the two have to agree to the cent.
import ./worlds {
  Kind, Line, Owner, Plan, PlanName, Platform, Rule, Traits, Use, Word, World, cell,
}

// A team or a platform, or else why an amount is unassigned. They sort as spare cents are given
// out.
pub data Party { is_unassigned: Bool = false, label: Text }
pub Party is Ordered

pub data Figures { direct: Int = 0, shared: Int = 0, unused: Int = 0 }

pub fn Figures.total(self) -> Int { @direct + @shared + @unused }

fn unassigned(why: Str) -> Party { Party { is_unassigned: true, label: why } }

fn Traits.all(self) -> List<Word?> { [@account, @service, @resource, @app, @env] }

// Each condition is one point, and a resource is worth more than all the others together.
fn Rule.rank(self) -> Int {
  10 * Int(@traits.resource is not none) + @traits.all().count(word => word is not none)
}

fn Rule.claims(self, line: Line) -> Bool {
  found = line.traits.all()
  for at, wanted in @traits.all() {
    if wanted is not none and wanted != found[at] { return false }
  }

  true
}

pub fn party_of(line: Line, rules: [Rule]) -> Party {
  var best = List<Int>()
  for number, rule in rules {
    if rule.claims(line)
        and not rules.any(other => other.claims(line) and other.rank() > rule.rank()) {
      best.push(number)
    }
  }

  match best {
    [] => unassigned(
      "no rule: account \"{cell(line.traits.account)}\", service \"{cell(line.traits.service)}\""
    )
    [only] => Party { label: rules[only].owner.name }
    else =>
      unassigned("claimed equally by rules {best.map(number => "\"{number}\"").join(" and ")}")
  }
}

// Rounds each amount down, and then hands out the rest of `total` a cent at a time.
fn apportion(total: Int, amounts: Map<Party, i128>, denominator: i128) -> Map<Party, Int> {
  var cents = Map<Party, Int>()
  for party, amount in amounts { cents[party] = Int(amount.floor_div(denominator)) }
  while cents.values().sum() < total {
    neediest = amounts.keys().sorted().min_by(party => cents[party] * denominator - amounts[party])
      else panic("there's nobody to pay")
    cents[neediest] += 1
  }

  cents
}

fn by_weight(total: Int, weights: Map<Party, i128>) -> Map<Party, Int> {
  amounts = Map.of(weights.entry_list(), entry => (entry.key, entry.value * total))
  apportion(total, amounts, weights.values().sum())
}

pub fn nearest_cents(mills: Int) -> Int { mills.sign() * ((mills.abs() + 5) / 10) }

pub fn dollars(cents: Int) -> Text {
  "{if cents < 0 { "-" } else { "" }}{cents.abs() / 100}.{(cents.abs() % 100).zero_pad(2)}"
}

pub fn grouped(cents: Int) -> Text { dollars(cents).with_commas() }

// What the month's lines of one kind come to.
pub fn paid_mills(world: World, kind: Kind) -> Int {
  world.lines
    .filter(line => world.is_in_month(line.start) and line.kind == kind)
    .sum(line => Int(line.mills))
}

pub data PlanCost { name: PlanName, used: Int, cost: Int, is_idle: Bool, is_overdrawn: Bool }
pub data Transfer { platform: Text, payer: Party, figures: Figures }

// What the command should find.
pub data Model {
  books: Map<Party, Figures> = Map(),
  charged: Int = 0,
  plans: List<PlanCost> = [],
  transfers: List<Transfer> = [],
}

pub fn Model.of(world: World, overhead: Owner?) -> Model {
  var model = Model {}
  model.charge_lines(world)
  for name in PlanName.all { model.spread_plan(world, name) }
  for platform in Platform.all { model.pass_on(platform, world.usage) }
  if overhead is some(owner) { model.divide_overhead(owner) }
  model
}

fn Model.charge_lines(edit self, world: World) {
  var mills = Map<Party, i128>()
  for line in world.lines {
    if world.is_charge(line) {
      mills.get_or_insert(party_of(line, world.rules), 0) += line.mills
    }
  }

  @charged = nearest_cents(Int(mills.values().sum()))
  for party, direct in apportion(@charged, mills, 10) { @books[party] = Figures { direct } }
}

// A line lasts for up to 12 thirds of an hour, and every number up to 12 divides this.
const parts_per_unit = 27_720

fn World.parts_in(self, hour: Int, line: Line, name: PlanName) -> Int {
  covered = @covered_hours(line, name)
  :covered(_, units) = line.kind else return 0
  if not covered.has(hour) { return 0 }
  parts_per_unit * units * line.thirds_in(hour)
    / covered.sum(each_hour => line.thirds_in(each_hour))
}

fn Plan.cost_before(self, hour: Int) -> Int {
  Int(@price).mul_div(hour - @start, @hours().size, :half_up) else panic("it has hours")
}

pub fn fees_due(world: World, plan: Plan) -> Int {
  so_far = [world.edge.month_start, world.edge.month_start + 744].map(end => {
    elapsed = plan.hours().count(hour => hour < end)
    (plan.price - plan.upfront()).mul_div(elapsed, plan.hours().size, :half_up)
      else panic("it has hours")
  })

  so_far[1] - so_far[0]
}

// What the line's units in the month cost, or none if it has none there.
pub fn covered_millionths(world: World, line: Line) -> Int? {
  :covered(name, _) = line.kind else return none
  plan = world.plans[Int(name)]
  hours = plan.hours().filter(hour => world.is_in_month(hour))
  parts = hours.sum(hour => world.parts_in(hour, line, name))
  if parts == 0 { return none }

  cost = plan.cost_before(hours[0] + hours.size) - plan.cost_before(hours[0])
  held = parts_per_unit * plan.units_per_hour * hours.size
  (cost * 10_000).mul_div(parts, held, :half_up) else panic("it has hours")
}

// The days of the month in which the plan has hours, and no line draws on any of them.
pub fn idle_days(world: World, name: PlanName) -> List<Int> {
  hours = world.plans[Int(name)].hours().filter(hour => world.is_in_month(hour))
  busy = hours.filter(hour => world.lines.any(line => world.parts_in(hour, line, name) > 0))
  days = hours.map(hour => world.day_of(hour))
  Set.of(days.filter(day => not busy.any(hour => world.day_of(hour) == day))).keys()
}

fn Model.spread_plan(edit self, world: World, name: PlanName) {
  plan = world.plans[Int(name)]
  hours = plan.hours().filter(hour => world.is_in_month(hour))
  if hours.is_empty() { return }

  cost = plan.cost_before(hours[0] + hours.size) - plan.cost_before(hours[0])
  held = parts_per_unit * plan.units_per_hour
  demands = hours.map(hour => world.lines.sum(line => world.parts_in(hour, line, name)))
  used = cost * demands.sum(demand => min(demand, held)) / (held * hours.size)
  is_overdrawn = cost * demands.sum() / (held * hours.size) > used
  @plans.push(PlanCost { name, used, cost, is_idle: demands.sum() == 0, is_overdrawn })

  // A line's units in the month are rounded up at the 18th place, which can settle a spare cent.
  var units = Map<Party, i128>()
  for line in world.lines {
    if not world.covered_hours(line, name).any(hour => hours.has(hour)) { continue }
    parts = i128(hours.sum(hour => world.parts_in(hour, line, name)))
    rounded = (parts * 1_000_000_000_000_000_000 + parts_per_unit - 1) / parts_per_unit
    units.get_or_insert(party_of(line, world.rules), 0) += rounded
  }

  if demands.sum() > 0 {
    for party, cents in by_weight(used, units) {
      @books.get_or_insert(party, Figures {}).direct += cents
    }
  }

  if used == cost { return }
  buyer = plan.buyer.map(owner => Party { label: owner.name })
    else unassigned("unused part of commitment \"{name.name}\", which has no buyer")
  @books.get_or_insert(buyer, Figures {}).unused += cost - used
}

fn is_platform(name: Str, usage: [Use]) -> Bool { usage.any(use => use.platform.name == name) }

fn amount_used(usage: [Use], platform: Str, user: Str) -> Int {
  usage
    .filter(use => use.platform.name == platform and use.user.name == user)
    .sum(use => use.amount)
}

fn leads_to_a_team(name: Str, usage: [Use], steps: Int = 3) -> Bool {
  if not is_platform(name, usage) { return true }
  steps > 0
    and Owner.all.any(
      user => amount_used(usage, name, user.name) > 0
        and leads_to_a_team(user.name, usage, steps - 1)
    )
}

fn determinant(m: [List<Int>]) -> Int {
  m[0][0] * (m[1][1] * m[2][2] - m[1][2] * m[2][1])
    - m[0][1] * (m[1][0] * m[2][2] - m[1][2] * m[2][0])
    + m[0][2] * (m[1][0] * m[2][1] - m[1][1] * m[2][0])
}

// A team's part of each platform, times that platform's whole usage, is the sum of its users' parts
// times their usage. This solves those three equations by Cramer's rule.
fn payers_of(platform: Platform, usage: [Use]) -> Map<Party, i128> {
  open = Platform.all.filter(it => is_platform(it.name, usage) and leads_to_a_team(it.name, usage))
  equations = List.filled_by(3, at => {
    row = Platform.all[at]
    whole = Owner.all.sum(user => amount_used(usage, row.name, user.name))
    List.filled_by(3, column => match (open.has(row), open.has(Platform.all[column])) {
      (true, true) =>
        whole * Int(at == column) - amount_used(usage, row.name, Platform.all[column].name)
      else => Int(at == column)
    })
  })

  var payers = Map<Party, i128>()
  for team in Owner.all {
    if is_platform(team.name, usage) { continue }
    var replaced = copy equations
    for row in Platform.all {
      replaced[Int(row)][Int(platform)] = amount_used(usage, row.name, team.name)
    }

    payers[Party { label: team.name }] = determinant(replaced)
  }

  rest = determinant(equations) - payers.values().sum()
  payers[unassigned("part of platform \"{platform.name}\" that no team uses")] = rest
  payers
}

fn Model.pass_on(edit self, platform: Platform, usage: [Use]) {
  if not is_platform(platform.name, usage) { return }
  own = @books.swap_remove(Party { label: platform.name }) else return
  @divide(platform.name, own, payers_of(platform, usage))
}

pub fn can_be_overhead(world: World, owner: Owner) -> Bool {
  world.rules.any(rule => rule.owner == owner) and not is_platform(owner.name, world.usage)
}

fn Model.divide_overhead(edit self, owner: Owner) {
  own = @books.swap_remove(Party { label: owner.name }) else return

  var payers = Map<Party, i128>()
  for party in @books.keys().sorted() {
    total = @books[party].total()
    if not party.is_unassigned and total > 0 { payers[party] = total }
  }

  if payers.is_empty() {
    payers[unassigned("part of platform \"{owner.name}\" that no team uses")] = 1
  }

  @divide(owner.name, own, payers)
}

fn Model.divide(edit self, platform: Str, own: Figures, payers: Map<Party, i128>) {
  unused_shares = by_weight(own.unused, payers)
  for party, shared in by_weight(own.total() - own.unused, payers) {
    unused = unused_shares[party]
    if shared == 0 and unused == 0 { continue }
    edit figures = @books.get_or_insert(party, Figures {})
    figures.shared += shared
    figures.unused += unused
    @transfers.push(Transfer { platform, payer: party, figures: Figures { shared, unused } })
  }
}

// Teams come first, and the costliest of them first.
pub fn Model.parties(self) -> List<Party> {
  @books.keys().sorted().sorted_by(party => (party.is_unassigned, -@books[party].total()))
}
