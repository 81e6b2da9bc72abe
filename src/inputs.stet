// Reads the three small files: the owners, the commitments and the usage.
import csv
import decimal
import io
import ./cells { bad_cell, parse_number, parse_tags, parse_time, parse_units }
import ./commitments { Capacity, Commitment, Price }
import ./csv_input { CsvFile, Layout, Mistake }
import ./hours { Span }
import ./ledger
import ./ownership { Fact, Rule, Rulebook }
import ./platforms { Usage }

type Name = Text where not it.is_empty(), "can't be blank"

data RuleRow {
  rule: Name,
  owner: Name,
  account: Text?,
  service: Text?,
  resource: Text?,
  tags: Text = "",
}

RuleRow is csv.Csv

pub fn read_rules(take input: io.Reader) -> Rulebook {
  var rulebook = Rulebook.new(), names = Set<Text>()
  layout = Layout { optional: ["account", "service", "resource", "tags"] }
  CsvFile.open(input).each_record<RuleRow>(layout, (row, _) => {
    if names.has(row.rule) {
      fail Mistake { message: "there's already a rule named {row.rule}" }
    }

    names.add(row.rule)

    var conditions = List<Fact>()
    if row.account is some(account) { conditions.push(:account(account)) }
    if row.service is some(service) { conditions.push(:service(service)) }
    if row.resource is some(resource) { conditions.push(:resource(resource)) }

    // Repeating a tag mustn't make a rule more specific.
    for tag in parse_tags(row.tags) { conditions.push_unique(:tag(tag.key, tag.value)) }
    rulebook.add(Rule { name: row.rule, owner: row.owner, conditions })
  })

  rulebook
}

data CommitmentRow {
  commitment: Name,
  buyer: Text?,
  start: Text,
  end: Text,
  price: Text,
  units_per_hour: Text,
  upfront: Text = "",
}

CommitmentRow is csv.Csv

pub fn each_commitment(take input: io.Reader, handle: fn(Commitment) fails ledger.Refusal) {
  CsvFile.open(input).each_record<CommitmentRow>(Layout { optional: ["upfront"] }, (row, _) => {
    start = parse_hour("start", row.start)
    end = parse_hour("end", row.end)
    if end <= start {
      fail Mistake { message: "the term has to end after it starts" }
    }

    price = parse_price(row.price)
    commitment = Commitment {
      name: row.commitment,
      buyer: row.buyer,
      term: Span.touched_by(start, end),
      price,
      upfront: parse_upfront(row.upfront, price),
      units_per_hour: Capacity.of(parse_number("units_per_hour", row.units_per_hour))
        else fail bad_cell("units_per_hour", row.units_per_hour, "a number above 0"),
    }

    handle(commitment) catch refusal { fail Mistake { message: "{refusal}" } }
  })
}

data UsageRow { platform: Name, user: Name, amount: Text }

UsageRow is csv.Csv

pub fn read_usages(take input: io.Reader) -> List<Usage> {
  var usages = List<Usage>()
  CsvFile.open(input).each_record<UsageRow>(Layout {}, (row, _) => {
    amount = parse_units("amount", row.amount)
    usages.push(Usage { platform: row.platform, user: row.user, amount })
  })

  usages
}

fn parse_price(text: Str) -> Price {
  if decimal.read(text, 2) is some(cents) and cents >= 0 { return cents }
  fail bad_cell("price", text, "0 or more in whole cents, below 10^15")
}

fn parse_upfront(text: Str, price: Price) -> Price {
  if text.is_empty() { return price }
  if decimal.read(text, 2) is some(cents) and 0 <= cents <= price { return cents }
  fail bad_cell("upfront", text, "whole cents from 0 to the price")
}

fn parse_hour(column: Str, text: Str) -> Moment {
  moment = parse_time(column, text)
  if not hours.is_on_the_hour(moment) { fail bad_cell(column, text, "a whole hour in UTC") }
  moment
}
