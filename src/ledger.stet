// Adds up a month's billing lines as they're read, so that the bill needn't fit in memory.
import time
import ./holders { Holder }
import ./hours { Span }
import ./numbers { Fine }
import ./ownership { Fact, Rulebook }

pub data Tag { key: Text, value: Text }

pub data Line {
  number: Int,  // where it starts in the billing file
  hours: Span,
  account: Text,
  service: Text,
  resource: Text,
  tags: List<Tag>,
  cost: Fine,
}

pub data Tally { cost: Fine = 0, line_count: Int = 0, first_line: Int }

pub type Refusal = too_much_money

Refusal is Shown {
  fn text(self) -> Text {
    match self {
      :too_much_money => "the amounts add up to 10^15 or more, which is too much to count"
    }
  }
}

// This keeps any sum of cents well inside an Int.
const money_limit: Fine = 1_000_000_000_000_000 * numbers.fine_per_unit

pub type Ledger {
  pub readonly month: time.YearMonth,
  pub readonly hours: Span,
  pub readonly billed: Fine = 0,
  pub readonly tallies: Map<Holder, Tally> = Map(),
  pub readonly lines_of_other_months: Int = 0,
  turnover: Fine = 0,  // every amount so far, without its sign
}
  claim @billed == @tallies.values().sum(tally => tally.cost)

pub fn Ledger.new(month: time.YearMonth) -> Ledger { Ledger { month, hours: Span.of_month(month) } }

pub fn Line.holder(self, rulebook: Rulebook) -> Holder {
  var facts: List<Fact> = [:account(@account), :service(@service), :resource(@resource)]
  for tag in @tags { facts.push(:tag(tag.key, tag.value)) }

  match rulebook.judge(facts) {
    :owned(owner) => :owner(owner)
    :contested(rule_names) => :nobody(:contested(rule_names))
    :unclaimed => :nobody(:unclaimed(@account, @service))
  }
}

// A line's cost belongs to the month in which it starts.
pub fn Ledger.add(edit self, line: Line, rulebook: Rulebook) {
  claim if succeeds {
    @billed == old @billed + if @hours.has(line.hours.start) { line.cost } else { 0 }
  }

  if not @hours.has(line.hours.start) {
    @lines_of_other_months += 1
    return
  }

  @count_money(line.cost)
  edit tally = @tallies.get_or_insert(line.holder(rulebook), Tally { first_line: line.number })
  tally.cost += line.cost
  tally.line_count += 1
  @billed += line.cost
}

fn Ledger.count_money(edit self, amount: Fine) {
  if amount.abs() >= money_limit - @turnover { fail Refusal.too_much_money }
  @turnover += amount.abs()
}
