// The input files' formats.
import csv
import decimal
import io
import ./cells { bad_cell, parse_number, parse_time, parse_units }
import ./commitments { Capacity, Commitment, Price }
import ./focus
import ./hours { Period, Span }
import ./ledger { Kind, Line, Place, Tag }
import ./numbers { Fine }
import ./ownership { Fact, Rule, Rulebook }
import ./platforms { Usage }
import ./csv_input { CsvFile, Layout, Mistake }

type Name = Text where not it.is_empty(), "can't be blank"

data RuleRow {
  rule: Name,
  owner: Name,
  account: Text?,
  service: Text?,
  resource: Text?,
  tags: Text = "",
}

RuleRow is csv.Csv

pub fn read_rules(take input: io.Reader) -> Rulebook {
  var rulebook = Rulebook.new(), names = Set<Text>()
  layout = Layout { optional: ["account", "service", "resource", "tags"] }
  CsvFile.open(input).each_record<RuleRow>(layout, (row, _) => {
    if names.has(row.rule) {
      fail Mistake { message: "there's already a rule named {row.rule}" }
    }

    names.add(row.rule)

    var conditions = List<Fact>()
    if row.account is some(account) { conditions.push(:account(account)) }
    if row.service is some(service) { conditions.push(:service(service)) }
    if row.resource is some(resource) { conditions.push(:resource(resource)) }

    // Repeating a tag mustn't make a rule more specific.
    for tag in parse_tags(row.tags) { conditions.push_unique(:tag(tag.key, tag.value)) }
    rulebook.add(Rule { name: row.rule, owner: row.owner, conditions })
  })

  rulebook
}

data CommitmentRow {
  commitment: Name,
  buyer: Text?,
  start: Text,
  end: Text,
  price: Text,
  units_per_hour: Text,
  upfront: Text = "",
}

CommitmentRow is csv.Csv

pub fn each_commitment(take input: io.Reader, handle: fn(Commitment) fails ledger.Refusal) {
  CsvFile.open(input).each_record<CommitmentRow>(Layout { optional: ["upfront"] }, (row, _) => {
    start = parse_hour("start", row.start)
    end = parse_hour("end", row.end)
    if end <= start {
      fail Mistake { message: "the term has to end after it starts" }
    }

    price = parse_price(row.price)
    commitment = Commitment {
      name: row.commitment,
      buyer: row.buyer,
      term: Span.touched_by(start, end),
      price,
      upfront: parse_upfront(row.upfront, price),
      units_per_hour: Capacity.of(parse_number("units_per_hour", row.units_per_hour))
        else fail bad_cell("units_per_hour", row.units_per_hour, "a number above 0"),
    }

    handle(commitment) catch refusal { fail Mistake { message: "{refusal}" } }
  })
}

data UsageRow { platform: Name, user: Name, amount: Text }

UsageRow is csv.Csv

pub fn read_usages(take input: io.Reader) -> List<Usage> {
  var usages = List<Usage>()
  CsvFile.open(input).each_record<UsageRow>(Layout {}, (row, _) => {
    amount = parse_units("amount", row.amount)
    usages.push(Usage { platform: row.platform, user: row.user, amount })
  })

  usages
}

data BillRow {
  start: Text,
  end: Text,
  account: Text,
  service: Text,
  resource: Text,
  tags: Text,
  cost: Text,
  kind: Text = "",
  commitment: Text = "",
  covered_units: Text = "",
  currency: Text = "",
}

BillRow is csv.Csv

// What's compared of a part's first line, to notice a copy.
data Opening {
  period: Period,
  account: Text,
  service: Text,
  resource: Text,
  tags: List<(Text, Text)>,  // in order, and each once
  cost: Fine,
}

fn Opening.of(line: Line) -> Opening {
  Line { period, account, service, resource, cost, .. } = line
  var tags = line.tags.map(tag => (tag.key, tag.value)).sorted()
  tags.dedup()
  Opening { period, account, service, resource, tags, cost }
}

// A part that begins with the same line as an earlier one, and the earliest of those.
pub data PossibleCopy { part: Text, original: Text }

// Reads a bill's files, one after another, as one bill.
pub type BillReader {
  pub readonly possible_copies: List<PossibleCopy> = [],
  has_parts: Bool,
  currency: Text = "",
  parts_by_opening: Map<Opening, Text> = Map(),
}

pub fn BillReader.new(file_count: Int) -> BillReader { BillReader { has_parts: file_count > 1 } }

pub fn BillReader.each_line(
  edit self,
  take input: io.Reader,
  handle: fn(Line) fails ledger.Refusal,
) {
  layout = Layout {
    optional: ["kind", "commitment", "covered_units", "currency"],
    ignores_other_columns: true,
  }

  file: Text? = if @has_parts { input.name } else { none }
  var has_opening = false
  records = CsvFile.open(input)
  if focus.is_format_of(records) {
    records.each_record<focus.Row>(focus.layout, (row, number) => {
      @check_currency("BillingCurrency", focus.blank_if_null(row.currency))
      @pass_on(row.line(Place { file, number }), edit has_opening, handle)
    })
  } else {
    records.each_record<BillRow>(layout, (row, number) => {
      @check_currency("currency", row.currency)
      @pass_on(row.line(Place { file, number }), edit has_opening, handle)
    })
  }
}

fn BillReader.pass_on(
  edit self,
  line: Line,
  edit has_opening: Bool,
  handle: fn(Line) fails ledger.Refusal,
) {
  if not has_opening and line.kind is not :unused(_) and line.place.file is some(part) {
    @note_opening(part, Opening.of(line))
    has_opening = true
  }

  handle(line) catch refusal { fail Mistake { message: "{refusal}" } }
}

fn BillReader.note_opening(edit self, part: Str, take opening: Opening) {
  match @parts_by_opening.get(opening) {
    some(original) => @possible_copies.push(PossibleCopy { part, original })
    none => @parts_by_opening[opening] = part
  }
}

fn BillReader.check_currency(edit self, column: Str, currency: Str) {
  if @currency.is_empty() { @currency = currency }
  if not currency.is_empty() and currency != @currency {
    fail bad_cell(column, currency, "{@currency}, as on earlier lines")
  }
}

fn BillRow.line(self, take place: Place) -> Line {
  Line {
    place,
    period: cells.line_period(parse_time("start", @start), parse_time("end", @end)),
    account: @account,
    service: @service,
    resource: @resource,
    tags: parse_tags(@tags),
    cost: parse_number("cost", @cost),
    kind: parse_kind(self),
  }
}

fn parse_kind(row: BillRow) -> Kind {
  names_commitment = not row.commitment.is_empty()
  has_units = not row.covered_units.is_empty()
  match row.kind {
    "" | "usage" => {
      if names_commitment != has_units {
        fail Mistake { message: "usage needs both commitment and covered_units, or neither" }
      }

      if not has_units { return :plain }
      :covered(row.commitment, parse_units("covered_units", row.covered_units))
    }
    "prepayment" | "fee" => {
      if has_units or not names_commitment {
        fail Mistake { message: "a {row.kind} needs a commitment, and no covered_units" }
      }

      if row.kind == "fee" { :fee(row.commitment) } else { :prepayment(row.commitment) }
    }
    else => fail bad_cell("kind", row.kind, "usage, prepayment or fee")
  }
}

fn parse_price(text: Str) -> Price {
  if decimal.read(text, 2) is some(cents) and cents >= 0 { return cents }
  fail bad_cell("price", text, "0 or more in whole cents, below 10^15")
}

fn parse_upfront(text: Str, price: Price) -> Price {
  if text.is_empty() { return price }
  if decimal.read(text, 2) is some(cents) and 0 <= cents <= price { return cents }
  fail bad_cell("upfront", text, "whole cents from 0 to the price")
}

fn parse_hour(column: Str, text: Str) -> Moment {
  moment = parse_time(column, text)
  if not hours.is_on_the_hour(moment) { fail bad_cell(column, text, "a whole hour in UTC") }
  moment
}

fn parse_tags(text: Str) -> List<Tag> {
  var tags = List<Tag>()
  for pair in text.split(';') {
    if pair.is_blank() { continue }
    (key, some(value)) = pair.cut('=') else fail bad_cell("tags", text, "key=value;key=value")
    tags.push(Tag { key: key.trim(), value: value.trim() })
  }

  tags
}
