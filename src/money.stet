// Exact amounts of money.

// An amount that's read has 64 bits, so 128 leave room for the totals of any table.
pub type Cents = i128

// What the figures are rounded to, in cents.
pub type Unit = Int where it >= 1

// Returns the multiple of `unit` that's nearest to `amount`. A half goes away from zero.
pub fn nearest_multiple(amount: Cents, unit: Unit) -> Cents {
  below = amount.floor_div(unit) * unit
  twice_the_rest = 2 * (amount - below)
  if twice_the_rest > unit or (twice_the_rest == unit and amount > 0) {
    below + unit
  } else {
    below
  }
}

test "an amount goes to the nearest multiple, and a half away from zero" {
  amounts: List<Cents> = [0, 49, 50, 100, 151, -49, -50, -100, -151]
  expect amounts.map(amount => nearest_multiple(amount, 100))
    == [0, 0, 100, 100, 200, 0, -100, -100, -200]
}
