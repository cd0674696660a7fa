// Exact amounts of money, and how they're read and written.
import decimal

// An amount that's read has 64 bits, so 128 leave room for the totals of any table.
pub type Cents = i128

// What the figures are rounded to, in cents.
pub type Unit = Int where it >= 1

// `rounded` is the multiple of `unit` just above or just below `exact`.
pub spec fn is_neighbor(rounded: Int, exact: Int, unit: Int) -> Bool {
  unit > 0 and rounded % unit == 0 and exact - unit < rounded < exact + unit
}

// Returns the multiple of `unit` that's nearest to `amount`. A half goes away from zero.
pub fn nearest_multiple(amount: Cents, unit: Unit) -> Cents {
  require -(1 << 120) <= amount <= 1 << 120
  claim never panics
  claim is_neighbor(result, amount, unit), -unit <= 2 * (result - amount) <= unit

  below = amount.floor_div(unit) * unit
  twice_the_rest = 2 * (amount - below)
  if twice_the_rest > unit or (twice_the_rest == unit and amount > 0) {
    below + unit
  } else {
    below
  }
}

pub table Unreadable | reason: Str {
  malformed          | "isn't an amount such as 1250, 1,250.75 or -$40"
  part_of_cent       | "has more than two decimal places"
  too_large          | "is too large"
}

// Reads dollars, with an optional minus sign, dollar sign, commas between thousands, and cents.
// Anything that may mean another amount is refused, such as 12,50 or a spreadsheet's 1.23E+11.
pub fn read(text: Str) -> Int {
  is_negative = text.starts_with("-")
  (dollars, fraction) = text.trim_prefix("-").trim_prefix("$").cut('.')
  cents = fraction else "00"
  digits = dollars.replace(",", "")
  if not is_digits(digits) or not is_digits(cents) { fail Unreadable.malformed }
  if dollars != digits and (dollars != digits.with_commas() or digits.starts_with("0")) {
    fail Unreadable.malformed
  }

  if cents.size > 2 { fail Unreadable.part_of_cent }
  sign = if is_negative { "-" } else { "" }
  decimal.read("{sign}{digits}.{cents}", 2) else fail Unreadable.too_large
}

fn is_digits(text: Str) -> Bool {
  not text.is_empty() and text.bytes.all(byte => byte.is_digit())
}

// Writes an amount as 1,250.00.
pub fn with_cents(amount: Cents) -> Text { decimal.text(amount, 2).with_commas() }

// Writes a multiple of `unit`, leaving off the cents if no multiple has any.
pub fn in_unit(amount: Cents, unit: Unit) -> Text {
  require amount % unit == 0

  if unit % 100 == 0 { decimal.text(amount / 100, 0).with_commas() } else { with_cents(amount) }
}

// Writes a change as +250.00, -250.00 or 0.00.
pub fn as_change(amount: Cents) -> Text {
  if amount > 0 { "+{with_cents(amount)}" } else { with_cents(amount) }
}
