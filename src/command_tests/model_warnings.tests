// The warnings that the model expects. Like the rest of it, this shares none of the command's code.
import ./model { Model, grouped, paid_mills }
import ./worlds { Bill, Line, PlanName, World }

pub fn expected(world: World, bill: Bill, found: Model) -> List<Text> {
  of_bill = [no_charges(world), other_months(world), short_bill(world)]
  of_plans = PlanName.all.flat_map(
    name => [
      never_drawn(found, name),
      idle_day(world, found, name),
      overdrawn(found, name),
      paid_too_late(world, name),
      new_purchase(world, name),
      wrong_prepayments(world, name),
      wrong_fees(world, name),
    ].list()
  )

  copies(bill)
    + of_bill.filter_map(warning => warning)
    + of_plans.filter_map(warning => warning)
    + unknown_platforms(world)
    + unknown_teams(world)
}

fn only_if(holds: Bool, warning: Str) -> Text? {
  if holds { warning } else { none }
}

fn copies(bill: Bill) -> List<Text> {
  var all = List<Text>()
  for at, (part, line) in bill.first_lines {
    earlier = bill.first_lines[..at].filter(first => Line { ..first.1, kind: line.kind } == line)
    if earlier.first() is some((original, _)) {
      all.push("{part} begins with the same line as {original}, so check that it isn't a copy")
    }
  }

  all
}

fn no_charges(world: World) -> Text? {
  only_if(not world.lines.any(line => world.is_charge(line)), "the bill has no charges for 2026-12")
}

fn other_months(world: World) -> Text? {
  left_out = world.lines.filter(line => not world.is_in_month(line.start))
  cost = grouped(model.nearest_cents(left_out.sum(line => Int(line.mills))))
  only_if(
    not left_out.is_empty(),
    "left out {left_out.size.with_noun("line", "lines")} of other months, costing {cost}",
  )
}

fn short_bill(world: World) -> Text? {
  seen = world.lines
    .filter(line => not line.is_payment() and line.hours().any(hour => world.is_in_month(hour)))
    .flat_map(line => line.hours())
  is_short = world.plans.flat_map(plan => plan.hours()).any(hour => {
    world.is_in_month(hour) and not (seen.any(it => it <= hour) and seen.any(it => it >= hour))
  })

  only_if(
    is_short,
    "the bill doesn't span the month, and commitments count as unused where it's silent",
  )
}

fn never_drawn(found: Model, name: PlanName) -> Text? {
  only_if(
    found.plans.any(plan => plan.name == name and plan.cost > 0 and plan.is_idle),
    "no line has covered_units of {name.name}, so it all counts as unused",
  )
}

// A term is too short to have more than one idle day beside a busy one.
fn idle_day(world: World, found: Model, name: PlanName) -> Text? {
  [day] = model.idle_days(world, name) else return none
  only_if(
    found.plans.any(plan => plan.name == name and plan.cost > 0 and not plan.is_idle),
    "no line draws on {name.name} on 1 day, starting with 2026-12-{day},"
      + " so check that the bill is whole",
  )
}

fn overdrawn(found: Model, name: PlanName) -> Text? {
  only_if(
    found.plans.any(plan => plan.name == name and plan.is_overdrawn),
    "in some hours the bill draws more on {name.name} than its units_per_hour",
  )
}

// A payment that reaches this month has none of its plan left to pay for.
fn paid_too_late(world: World, name: PlanName) -> Text? {
  is_late = world.lines.any(
    line => (line.kind == :prepayment(name) or line.kind == :fee(name))
      and line.hours().any(hour => world.is_in_month(hour))
      and world.plans[Int(name)].hours().all(hour => hour < line.start)
  )

  only_if(is_late, "{name.name} is prepaid after its term, so a renewal may be missing")
}

// No plan starts more than a few hours before December.
fn new_purchase(world: World, name: PlanName) -> Text? {
  only_if(
    world.plans[Int(name)].start < world.edge.month_start
      and world.lines.any(line => line.kind == :prepayment(name) and world.is_in_month(line.start)),
    "{name.name} started in 2026-11, so this month's prepayment for it may be a new purchase,"
      + " which needs a name of its own",
  )
}

fn wrong_prepayments(world: World, name: PlanName) -> Text? {
  plan = world.plans[Int(name)]
  paid = model.nearest_cents(paid_mills(world, :prepayment(name)))
  only_if(
    paid != plan.upfront() and (paid != 0 or world.is_in_month(plan.start)),
    "{name.name} is due {grouped(plan.upfront())} up front,"
      + " but this month's prepayment lines for it come to {grouped(paid)}",
  )
}

fn wrong_fees(world: World, name: PlanName) -> Text? {
  due = model.fees_due(world, world.plans[Int(name)])
  fees = model.nearest_cents(paid_mills(world, :fee(name)))
  only_if(
    not (due - 1 <= fees <= due + 1),
    "{name.name} is due {grouped(due)} in fees, but this month's fee lines for it"
      + " come to {grouped(fees)}",
  )
}

fn unknown_platforms(world: World) -> List<Text> {
  var all = List<Text>()
  for use in world.usage {
    if not world.rules.any(rule => rule.owner.name == use.platform.name) {
      all.push_unique("no rule has the platform {use.platform.name} as its owner")
    }
  }

  all
}

fn unknown_teams(world: World) -> List<Text> {
  var all = List<Text>()
  for name in world.usage.map(use => use.user) + world.plans.filter_map(plan => plan.buyer) {
    if not world.usage.any(use => use.platform.name == name.name)
        and not world.rules.any(rule => rule.owner == name) {
      all.push_unique("no rule has the team {name.name} as its owner")
    }
  }

  all
}
