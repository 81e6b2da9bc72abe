// A bill in FOCUS, the format that clouds export.
import csv
import json
import time
import ./bill_format { BillRow }
import ./cells { bad_cell, parse_number, parse_units }
import ./ledger { Kind, Line, Place, Tag }
import ./numbers { Fine }
import ./csv_input { CsvFile, Layout }

pub data Row {
  start: Text,
  end: Text,
  account: Text,
  service: Text,
  resource: Text,
  tags: Text,
  cost: Text,
  currency: Text,
  category: Text,
  frequency: Text = "",
  commitment: Text = "",
  status: Text = "",
  quantity: Text = "",
}

pub Row is csv.Csv {
  start as "ChargePeriodStart"
  end as "ChargePeriodEnd"
  account as "SubAccountId"
  service as "ServiceName"
  resource as "ResourceId"
  tags as "Tags"
  cost as "BilledCost"
  currency as "BillingCurrency"
  category as "ChargeCategory"
  frequency as "ChargeFrequency"
  commitment as "CommitmentDiscountId"
  status as "CommitmentDiscountStatus"
  quantity as "CommitmentDiscountQuantity"
}

pub Row is BillRow {
  layout = Layout {
    optional: [
      "ChargeFrequency", "CommitmentDiscountId", "CommitmentDiscountStatus",
      "CommitmentDiscountQuantity",
    ],
    ignores_other_columns: true,
  }

  currency_column = "BillingCurrency"
  fn currency_code(self) -> Str { blank_if_null(@currency) }

  fn line(self, take place: Place) -> Line {
    // Usage that says it drew on a commitment does so, with all of its units, unless it's refused.
    claim if succeeds and @is_usage_marked("Used") {
      result.kind is :covered(name, units)
        and name == @commitment
        and numbers.read(@quantity) == units
    }

    // Nor is a row for unused commitment ever taken for usage, and it hides no cost.
    claim if succeeds and @is_usage_marked("Unused") {
      result.kind == :unused(@commitment) and result.cost == 0
    }

    start = parse_time("ChargePeriodStart", blank_if_null(@start))
    end = parse_time("ChargePeriodEnd", blank_if_null(@end))
    cost = parse_number("BilledCost", blank_if_null(@cost))
    Line {
      place,
      period: cells.line_period(start, end),
      account: blank_if_null(@account),
      service: blank_if_null(@service),
      resource: blank_if_null(@resource),
      tags: parse_tags(blank_if_null(@tags)),
      cost,
      kind: @kind(cost),
    }
  }
}

pub fn is_format_of(file: CsvFile) -> Bool {
  file.has_column("BilledCost") and not file.has_column("cost")
}

fn blank_if_null(cell: Str) -> Str {
  if cell is "NULL" | "null" { "" } else { cell }
}

spec fn Row.is_usage_marked(self, status: Str) -> Bool {
  @category == "Usage" and @status.bytes.equals_no_case_ascii(status)
}

fn Row.kind(self, cost: Fine) -> Kind {
  category = blank_if_null(@category)
  commitment = blank_if_null(@commitment)
  match category {
    "Usage" if not commitment.is_empty() => @usage_of(commitment, cost)
    "Usage" if @status.bytes.equals_no_case_ascii("Used") =>
      fail bad_cell("CommitmentDiscountId", commitment, "the commitment that was used")
    "Usage" if @status.bytes.equals_no_case_ascii("Unused") =>
      fail bad_cell("CommitmentDiscountId", commitment, "the commitment that went unused")
    "Purchase" if not commitment.is_empty() => @purchase_of(commitment)
    "Usage" | "Purchase" | "Tax" | "Credit" | "Adjustment" => :plain
    else => fail bad_cell("ChargeCategory", category, "Usage, Purchase, Tax, Credit or Adjustment")
  }
}

fn Row.usage_of(self, commitment: Str, cost: Fine) -> Kind {
  status = blank_if_null(@status)
  match status {
    "Used" =>
      :covered(commitment, parse_units("CommitmentDiscountQuantity", blank_if_null(@quantity)))
    "Unused" if cost == 0 => :unused(commitment)
    "Unused" => fail bad_cell("BilledCost", @cost, "0 for unused commitment")
    else => fail bad_cell("CommitmentDiscountStatus", status, "Used or Unused")
  }
}

fn Row.purchase_of(self, commitment: Str) -> Kind {
  frequency = blank_if_null(@frequency)
  match frequency {
    "One-Time" => :prepayment(commitment)
    "Recurring" => :fee(commitment)
    else => fail bad_cell("ChargeFrequency", frequency, "One-Time or Recurring")
  }
}

// FOCUS's own two forms are ours without the zone, and without the seconds.
fn parse_time(column: Str, text: Str) -> Moment {
  completed: Moment? = match (text.size, text.get(10)) {
    (19, some(' ')) => time.parse("{text}Z")
    (17, some('T')) if text.ends_with("Z") => time.parse("{text.trim_suffix("Z")}:00Z")
    else => none
  }

  completed else cells.parse_time(column, text)
}

fn parse_tags(text: Str) -> List<Tag> {
  if text.is_empty() { return [] }
  read_tags(text) else fail bad_cell("Tags", text, "a JSON object with nothing nested")
}

// As in our own format, a key may be repeated, and the spaces around a key or a value don't count.
fn read_tags(text: Str) -> List<Tag>? {
  document = json.parse_with(text, json.Options { allow_duplicates: true }) catch _ { return none }
  :object(members) = document.root().value() else return none

  var tags = List<Tag>()
  for member in members {
    value: Str = match member.value.value() {
      :text(written) | :number(written) => written
      :bool(is_true) => if is_true { "true" } else { "false" }
      :null => ""
      else => return none
    }

    tags.push(Tag { key: member.name.trim(), value: value.trim() })
  }

  tags
}
