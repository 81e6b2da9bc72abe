// Small made-up months, and their files.
import time
import server/scenarios { write_file }

// With so few values, rules often tie and platforms often form loops.
pub type Word = x | y
pub type Owner = a | b | p | q | r
pub type Platform = p | q | r
pub type Hour = Int where -3 <= it <= 5  // from the start of December 2026
pub type Length = Int where 1 <= it <= 4
pub type Small = Int where 0 <= it <= 5

pub data Rule { owner: Owner, account: Word?, resource: Word?, tag: Word? }

pub data Line {
  start: Hour,
  length: Length,
  account: Word,
  resource: Word,
  tag: Word,
  mills: i32,
  units: Small,
}

pub data Plan { buyer: Owner?, start: Hour, length: Length, units_per_hour: Length }
pub data Use { platform: Platform, user: Owner, amount: Small }
pub data World { rules: List<Rule>, lines: List<Line>, plan: Plan, usage: List<Use> }

pub fn Plan.hours(self) -> List<Int> { List.filled_by(2 * @length, offset => @start + offset) }

pub fn Plan.price(self) -> Int { 100_000 * @hours().size }

pub fn Line.covered_hours(self, plan: Plan) -> List<Int> {
  plan.hours().filter(hour => @start <= hour < @start + @length)
}

fn at(hour: Int) -> Text {
  time.format((time.parse("2026-12-01T00:00:00Z") else panic("it's a time")) + 1h * hour)
}

pub fn write_files(world: World) {
  var owners = "rule,owner,account,resource,tags\n"
  for number, rule in world.rules {
    tags = rule.tag.map(word => "k={word.name}") else ""
    owners += "{number},{rule.owner.name},{rule.account?.name else ""},{rule.resource?.name else ""},{tags}\n"
  }

  plan = world.plan
  var plans = "commitment,buyer,start,end,price,units_per_hour\nplan,{plan.buyer?.name else ""},"
  plans += "{at(plan.start)},{at(plan.start + plan.hours().size)},"
  plans += "{plan.price()}e-2,{plan.units_per_hour}\n"

  var bill = "start,end,account,service,resource,tags,cost,commitment,covered_units\n"
  for line in world.lines {
    bill += "{at(line.start)},{at(line.start + line.length)},{line.account.name},vm,"
    bill += "{line.resource.name},k={line.tag.name},{line.mills}e-3,"
    bill += if line.covered_hours(plan).is_empty() { ",\n" } else { "plan,{line.units}\n" }
  }

  var usage = "platform,user,amount\n"
  for use in world.usage {
    usage += "{use.platform.name},{use.user.name},{use.amount}\n"
  }

  for (name, text) in [("owners", owners), ("plans", plans), ("bill", bill), ("usage", usage)] {
    write_file(name, text)
  }
}
