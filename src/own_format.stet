// A bill in our own format.
import csv
import ./bill_format { BillRow }
import ./cells { bad_cell, parse_number, parse_tags, parse_time, parse_units }
import ./csv_input { Layout, Mistake }
import ./ledger { Kind, Line, Place }

pub data Row {
  start: Text,
  end: Text,
  account: Text,
  service: Text,
  resource: Text,
  tags: Text,
  cost: Text,
  kind: Text = "",
  commitment: Text = "",
  covered_units: Text = "",
  currency: Text = "",
}

pub Row is csv.Csv

pub Row is BillRow {
  layout = Layout {
    optional: ["kind", "commitment", "covered_units", "currency"],
    ignores_other_columns: true,
  }

  currency_column = "currency"
  fn currency_code(self) -> Str { @currency }

  fn line(self, take place: Place) -> Line {
    Line {
      place,
      period: cells.line_period(parse_time("start", @start), parse_time("end", @end)),
      account: @account,
      service: @service,
      resource: @resource,
      tags: parse_tags(@tags),
      cost: parse_number("cost", @cost),
      kind: @line_kind(),
    }
  }
}

fn Row.line_kind(self) -> Kind {
  names_commitment = not @commitment.is_empty()
  has_units = not @covered_units.is_empty()
  match @kind {
    "" | "usage" => {
      if names_commitment != has_units {
        fail Mistake { message: "usage needs both commitment and covered_units, or neither" }
      }

      if not has_units { return :plain }
      :covered(@commitment, parse_units("covered_units", @covered_units))
    }
    "prepayment" | "fee" => {
      if has_units or not names_commitment {
        fail Mistake { message: "a {@kind} needs a commitment, and no covered_units" }
      }

      if @kind == "fee" { :fee(@commitment) } else { :prepayment(@commitment) }
    }
    else => fail bad_cell("kind", @kind, "usage, prepayment or fee")
  }
}
