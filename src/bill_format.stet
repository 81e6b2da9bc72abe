// What the reader of a bill needs of each of its formats, which are in own_format and focus.
import csv
import ./csv_input { Layout, Mistake }
import ./ledger { Line, Place }

pub trait BillRow: csv.Csv + Owned {
  const layout: Layout
  const currency_column: Str

  // It's empty if the row doesn't say.
  currency_code(self) -> Str
  line(self, take place: Place) -> Line fails Mistake
}
