// Exact numbers. Clouds bill in tiny fractions of a cent, so costs and quantities are kept to 18
// decimal places, and become whole cents only after they've been added up.
import big { Integer }
import decimal

// A count of 10^-18ths of a dollar, or of a unit of usage.
pub type Fine = i128

// How much was used of a commitment or a platform, in whatever unit that one measures.
pub type Units = Fine where it >= 0

pub type Cents = Int

// Of a dollar. Units that overdraw a commitment can be worth more than a Fine holds.
pub type Millionths = Integer

const places = 18
const max_whole_digits = 19
pub const millionths_per_cent = 10_000
pub const fine_per_cent: Fine = 10_000_000_000_000_000
pub const fine_per_unit: Fine = 100 * fine_per_cent

// Every number that's read is below this, so that two can be added.
pub const limit: Fine = 10_000_000_000_000_000_000 * fine_per_unit

// Reads a number such as 12.50, -3 or 1.2E-7, of at most 19 digits before the point. Exports that
// went through a float can have digits past the 18th place, and those are dropped.
pub fn read(text: Str) -> Fine? {
  written = try decimal.split(text)
  (digits, scale) = written.significant()
  if digits.is_empty() { return 0 }

  kept_digits = digits.size + scale + places
  if kept_digits > max_whole_digits + places { return none }

  var count: Fine = 0
  for at in 0..kept_digits {
    count *= 10
    if at < digits.size { count += digits[at] - '0' }
  }

  if written.is_negative { -count } else { count }
}

pub fn sum(terms: [Integer]) -> Integer {
  claim result.value() == terms.sum(term => term.value())

  var total = Integer.from_int(0)
  for term in terms { total = total.add(term) }
  total
}

// Half a cent rounds away from zero.
pub fn nearest_cents(amount: Fine) -> Cents {
  claim 2 * (result * fine_per_cent - amount) <= fine_per_cent
  claim 2 * (amount - result * fine_per_cent) <= fine_per_cent

  cents = Int((amount.abs() + fine_per_cent / 2) / fine_per_cent)
  if amount < 0 { -cents } else { cents }
}

// As in -1234.50.
pub fn plain_text(cents: Cents) -> Text { decimal.text(cents, 2) }

// With every place that isn't zero, as in 0.0000125.
pub fn exact_text(amount: Fine) -> Text { decimal.text(amount, places).without_trailing_zeros() }

// Written as `exact_text` would write it.
pub fn millionths_text(amount: Millionths) -> Text {
  require amount.sign() >= 0

  digits = amount.decimal().pad_start(7, '0')
  point = digits.size - 6
  "{digits[..point]}.{digits[point..]}".without_trailing_zeros()
}

// As in -1,234.50.
pub fn grouped_text(cents: Cents) -> Text { plain_text(cents).with_commas() }
