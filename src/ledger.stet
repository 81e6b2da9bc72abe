// Adds up a month's billing lines as they're read, so that the bill needn't fit in memory.
import big { Integer }
import time
import ./commitments { Commitment, Drawdown }
import ./holders { Holder }
import ./hours { Period, Span }
import ./numbers { Cents, Fine, Millionths, Units }
import ./ownership { Fact, Rulebook }

pub data Tag { key: Text, value: Text }

pub type Kind =
  | plain
  | covered(commitment: Text, units: Units)  // it draws on a commitment, on top of its own cost
  | prepayment(commitment: Text)  // it pays for a commitment, which is spread in its place
  | fee(commitment: Text)  // so does this, a month at a time
  | unused(commitment: Text)  // the cloud's own count of idle time, which we work out ourselves

// Where a line starts. Its file is only named if the bill has several.
pub data Place { file: Text? = none, number: Int }

pub Place is Shown {
  fn text(self) -> Text {
    if @file is some(file) { "{file}:{@number}" } else { "{@number}" }
  }
}

pub data Line {
  place: Place,
  period: Period,
  account: Text,
  service: Text,
  resource: Text,
  tags: List<Tag>,
  cost: Fine,
  kind: Kind = :plain,
}

// What a line adds to the month: its cost if it starts there, and the units that fall there.
pub data Charge { holder: Holder, cost: Fine, units: Units }

pub data Tally { cost: Fine = 0, line_count: Int = 0, first_line: Place }

pub type Refusal =
  | too_much_money
  | repeated_commitment(Text)
  | unknown_commitment(Text)
  | outside_term(Text)
  | too_many_units(Text)

Refusal is Shown {
  fn text(self) -> Text {
    match self {
      :too_much_money => "the amounts add up to 10^15 or more, which is too much to count"
      :repeated_commitment(name) => "there's already a commitment named {name}"
      :unknown_commitment(name) => "the commitment {name} isn't among the --commitments"
      :outside_term(name) => "the line is outside the term of the commitment {name}"
      :too_many_units(name) => "the units that {name} covers add up to 10^19 or more"
    }
  }
}

// This keeps any sum of cents well inside an Int.
const money_limit: Fine = 1_000_000_000_000_000 * numbers.fine_per_unit

// The lines that start in other months, whose costs are left out of this one.
pub type OtherMonths {
  pub readonly line_count: Int = 0,
  cost: Integer = Integer.from_int(0),  // in Fines, but with no limit
}

fn OtherMonths.add(edit self, cost: Fine) {
  @line_count += 1
  @cost = @cost.add(Integer.from_i128(cost))
}

// What they cost, or none if that's too much to give.
pub fn OtherMonths.cents(self) -> Cents? {
  spec exact = @cost.value()
  claim (result is not none) == (-money_limit < exact < money_limit)
  claim if result is some(cents) {
    -numbers.fine_per_cent <= 2 * (cents * numbers.fine_per_cent - exact) <= numbers.fine_per_cent
  }

  cost = try @cost.to_i128()
  if -money_limit < cost < money_limit { numbers.nearest_cents(cost) } else { none }
}

pub type Ledger {
  pub readonly month: time.YearMonth,
  pub readonly hours: Span,
  pub readonly charged: Fine = 0,  // the cost of the month's lines, apart from payments
  pub readonly tallies: Map<Holder, Tally> = Map(),
  pub readonly drawdowns: Map<Text, Drawdown> = Map(),
  pub readonly prepaid: Map<Text, Fine> = Map(),  // by commitment, and no part of `charged`
  pub readonly fees: Map<Text, Fine> = Map(),     // likewise
  pub readonly paid_after_term: Set<Text> = Set(),
  pub readonly other_months: OtherMonths = OtherMonths {},
  pub readonly hours_seen: Span? = none,  // from the first charge to the last
  turnover: Fine = 0,                     // every amount so far, without its sign
}
  claim @charged == @tallies.values().sum(tally => tally.cost)
  claim every name, drawdown in @drawdowns {
    drawdown.commitment.name == name and drawdown.month == @hours
  }

pub fn Ledger.new(month: time.YearMonth) -> Ledger {
  claim result.month == month and result.hours == Span.of_month(month)
  claim result.tallies.is_empty() and result.drawdowns.is_empty() and result.prepaid.is_empty()
  claim result.fees.is_empty()
  claim result.other_months.line_count == 0 and result.other_months.cost.value() == 0

  Ledger { month, hours: Span.of_month(month) }
}

pub spec fn Ledger.cost_of(self, holder: Holder) -> Int { @tallies.get(holder)?.cost else 0 }

spec fn Ledger.prepaid_for(self, commitment: Text) -> Int { @prepaid.get(commitment) else 0 }

spec fn Ledger.fees_for(self, commitment: Text) -> Int { @fees.get(commitment) else 0 }

spec fn Ledger.charge_count(self) -> Int { @tallies.values().sum(tally => tally.line_count) }

// All the units that are drawn so far on the commitment that the line draws on.
spec fn Ledger.drawn_for(self, line: Line) -> Int {
  if line.kind is :covered(name, _) { @drawdowns.get(name)?.drawn else 0 } else { 0 }
}

spec fn Line.meets(self, condition: Fact) -> Bool {
  match condition {
    :account(account) => account == @account
    :service(service) => service == @service
    :resource(resource) => resource == @resource
    :tag(key, value) => any tag in @tags { tag.key == key and tag.value == value }
  }
}

fn Line.facts(self) -> List<Fact> {
  claim every fact: Fact { result.has(fact) == @meets(fact) }

  var facts: List<Fact> = [:account(@account), :service(@service), :resource(@resource)]
  for tag in @tags { facts.push(:tag(tag.key, tag.value)) }
  facts
}

pub fn Line.holder(self, rulebook: Rulebook) -> Holder {
  claim match result {
    :owner(name) => ownership.is_sole_owner(rulebook.rules, @facts(), name)
    :nobody(:contested(names)) => ownership.is_tie(rulebook.rules, @facts(), names)
    :nobody(reason) =>
      reason == :unclaimed(@account, @service) and ownership.is_unclaimed(rulebook.rules, @facts())
  }

  // Nobody pays for a line that none of its own rules describes.
  claim if result is :owner(name) {
    any rule in rulebook.rules {
      rule.owner == name and every condition in rule.conditions { @meets(condition) }
    }
  }

  match rulebook.judge(@facts()) {
    :owned(owner) => :owner(owner)
    :contested(rule_names) => :nobody(:contested(rule_names))
    :unclaimed => :nobody(:unclaimed(@account, @service))
  }
}

pub fn Ledger.add_commitment(edit self, commitment: Commitment) {
  claim if succeeds {
    not (old @drawdowns).has(commitment.name)
      and @drawdowns.get(commitment.name) is some(added)
      and added.commitment == commitment
      and added.is_untouched()
  }

  claim every other: Text {
    other == commitment.name or identical(@drawdowns.get(other), (old @drawdowns).get(other))
  }

  claim identical(self, Ledger { ..old self, drawdowns: @drawdowns, turnover: @turnover })

  if @drawdowns.has(commitment.name) { fail Refusal.repeated_commitment(commitment.name) }
  @count_money(i128(commitment.price) * numbers.fine_per_cent)
  @drawdowns[commitment.name] = Drawdown.new(commitment, @hours)
}

spec fn Ledger.has_room_for(self, line: Line) -> Bool {
  @turnover + max(line.cost, -line.cost) < money_limit and match line.kind {
    :plain => true
    :prepayment(name) | :fee(name) | :unused(name) => @drawdowns.has(name)
    :covered(name, units) => @drawdowns.get(name) is some(drawdown)
      and line.period.hours().overlap(drawdown.commitment.term) is not none
      and drawdown.drawn + units < numbers.limit
  }
}

// A line's cost belongs to the month in which it starts, but its units count in their own hours.
// Returns what was charged for it, if it's a charge of this month or has units here.
pub fn Ledger.add(edit self, line: Line, rulebook: Rulebook) -> Charge? {
  spec touches_month = line.period.hours().overlap(old @hours) is not none
  spec is_of_month = (old @hours).has(line.period.hours().start)
  spec is_charge = is_of_month and line.kind is :plain | :covered(_, _)
  claim @hours == old @hours
  claim if succeeds {
    @charged == old @charged + if is_charge { line.cost } else { 0 }
  }

  // The cost goes to the line's holder, and to nobody else.
  claim if succeeds {
    every holder: Holder {
      @cost_of(holder)
        == (old self).cost_of(holder)
          + if is_charge and holder == line.holder(rulebook) { line.cost } else { 0 }
    }
  }

  claim if succeeds {
    units = @drawn_for(line) - (old self).drawn_for(line)
    match result {
      some(charge) => (is_charge or units > 0)
        and charge.holder == line.holder(rulebook)
        and charge.cost == (if is_charge { line.cost } else { 0 })
        and charge.units == units
      none => not is_charge and units == 0
    }
  }

  // Nobody comes to owe more, for a cost or for units, without the caller being told.
  claim if succeeds {
    every holder: Holder {
      result?.holder == holder
        or (@cost_of(holder) == (old self).cost_of(holder)
          and every name, before in old @drawdowns {
            @drawdowns[name].units_of(holder) == before.units_of(holder)
          })
    }
  }

  // A prepayment or a fee counts for its own commitment, and only in the month in which it starts.
  claim if succeeds {
    every name: Text {
      @prepaid_for(name)
        == (old self).prepaid_for(name)
          + if is_of_month and line.kind == :prepayment(name) { line.cost } else { 0 }
    }
  }

  claim if succeeds {
    every name: Text {
      @fees_for(name)
        == (old self).fees_for(name)
          + if is_of_month and line.kind == :fee(name) { line.cost } else { 0 }
    }
  }

  // Paying for a commitment, in either way, adds to nobody's costs or units, and isn't listed.
  claim if succeeds and line.kind is :prepayment(_) | :fee(_) {
    result is none and identical(@tallies, old @tallies) and identical(@drawdowns, old @drawdowns)
  }

  // The cloud's own line for unused commitment changes nothing, and isn't listed.
  claim if line.kind is :unused(_) {
    identical(self, old self) and if succeeds { result is none }
  }

  // Any other line that's neither charged nor a payment of this month is counted as left out.
  claim if succeeds {
    @charge_count() == (old self).charge_count() + Int(is_charge)
      and @other_months.line_count
        == old @other_months.line_count + Int(not is_of_month and line.kind is not :unused(_))
  }

  // The costs of just those lines are summed, exactly.
  claim if succeeds {
    @other_months.cost.value()
      == (old @other_months).cost.value()
        + if not is_of_month and line.kind is not :unused(_) { line.cost } else { 0 }
  }

  // No commitment that the bill names for this month's hours is missing from the report.
  claim if succeeds and touches_month {
    if line.kind is :prepayment(name) | :fee(name) | :unused(name) | :covered(name, _) {
      @drawdowns.has(name)
    }
  }

  // Its units are drawn for its holder, on the commitment that it names and on no other.
  claim @drawdowns.keys() == (old @drawdowns).keys()
  claim if succeeds {
    every name, before in old @drawdowns {
      if line.kind is :covered(named, units) and named == name and touches_month {
        @drawdowns[name].adds_line(before, line.holder(rulebook), line.period, units)
      } else {
        identical(@drawdowns[name], before)
      }
    }
  }

  // A line is only refused for its commitment, or for a sum that's too large to count.
  claim if (old self).has_room_for(line) { succeeds }
  claim old @turnover <= @turnover <= old @turnover + max(line.cost, -line.cost)

  // A row for unused commitment isn't a cost, so it's never one that was left out.
  if not @is_month_of(line) and line.kind is not :unused(_) { @other_months.add(line.cost) }

  // A line with no time in this month may name a commitment that's long gone, so it goes no
  // further.
  if @hours.overlap(line.period.hours()) is none { return none }

  match line.kind {
    :plain | :covered(_, _) => return @add_usage(line, rulebook)
    :prepayment(name) => if @accept_payment(name, line) is some(paid) {
      @prepaid.get_or_insert(name, 0) += paid
    }
    :fee(name) => if @accept_payment(name, line) is some(paid) {
      @fees.get_or_insert(name, 0) += paid
    }
    :unused(name) => if not @drawdowns.has(name) { fail Refusal.unknown_commitment(name) }
  }

  none
}

// What the units of a line's charge cost, on the commitment that the line names.
pub fn Ledger.covered_cost(self, line: Line, charge: Charge) -> Millionths {
  claim match line.kind {
    :covered(name, _) => @drawdowns[name].values_at(charge.units, result.value())
    else => result.value() == 0
  }

  :covered(commitment, _) = line.kind else return Integer.from_int(0)
  @drawdowns[commitment].covered_cost(charge.units)
}

fn Ledger.is_month_of(self, line: Line) -> Bool { @hours.has(line.period.hours().start) }

fn Ledger.add_usage(edit self, line: Line, rulebook: Rulebook) -> Charge? {
  line_hours = line.period.hours()
  @hours_seen = line_hours.joined(@hours_seen else line_hours)
  holder = line.holder(rulebook)
  units = match line.kind {
    :covered(commitment, all_units) => @draw(commitment, holder, line.period, all_units)
    else => 0
  }

  if not @is_month_of(line) {
    return if units > 0 { Charge { holder, cost: 0, units } } else { none }
  }

  @charge(holder, line)
  Charge { holder, cost: line.cost, units }
}

// Checks a prepayment or a fee against its commitment. Returns its cost, if that's this month's.
fn Ledger.accept_payment(edit self, commitment: Str, line: Line) -> Fine? {
  // Even if it was paid for earlier, this month's part of the commitment would be missing.
  term =
    @drawdowns.get(commitment)?.commitment.term else fail Refusal.unknown_commitment(commitment)
  if line.period.hours().start >= term.end { @paid_after_term.add(commitment) }
  if not @is_month_of(line) { return none }

  @count_money(line.cost)
  line.cost
}

fn Ledger.charge(edit self, take holder: Holder, line: Line) {
  @count_money(line.cost)
  edit tally = @tallies.get_or_insert(holder, Tally { first_line: line.place })
  tally.cost += line.cost
  tally.line_count += 1
  @charged += line.cost
}

fn Ledger.draw(edit self, commitment: Str, holder: Holder, period: Period, units: Units) -> Units {
  edit drawdown = @drawdowns.get(commitment) else fail Refusal.unknown_commitment(commitment)
  drawdown.draw(holder, period, units) catch overdraw {
    match overdraw {
      :outside_term => fail Refusal.outside_term(commitment)
      :too_many_units => fail Refusal.too_many_units(commitment)
    }
  }
}

fn Ledger.count_money(edit self, amount: Fine) {
  if amount.abs() >= money_limit - @turnover { fail Refusal.too_much_money }
  @turnover += amount.abs()
}
