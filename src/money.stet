// Exact amounts of money, and how they're read and written.
part proofs/money

// An amount that's read has 64 bits, so 128 leave room for the totals of any table.
pub type Cents = i128

// What the figures are rounded to, in cents.
pub type Unit = Int where it >= 1

const cents_per_thousand = 100_000

// `rounded` is the multiple of `unit` just above or just below `exact`.
pub spec fn is_neighbor(rounded: Int, exact: Int, unit: Int) -> Bool {
  unit > 0 and rounded % unit == 0 and exact - unit < rounded < exact + unit
}

// `rounded` is the multiple that's nearest to `exact`, or of two, the one that's farther from zero.
pub spec fn is_nearest(rounded: Int, exact: Int, unit: Int) -> Bool {
  twice_the_move = 2 * (rounded - exact).abs()
  is_neighbor(rounded, exact, unit)
    and (twice_the_move < unit or (twice_the_move == unit and rounded.abs() > exact.abs()))
}

// Returns the multiple of `unit` that's nearest to `amount`. A half goes away from zero.
pub fn nearest_multiple(amount: Cents, unit: Unit) -> Cents {
  require -(1 << 120) <= amount <= 1 << 120
  claim never panics
  claim is_nearest(result, amount, unit)

  below = amount.floor_div(unit) * unit
  twice_the_rest = 2 * (amount - below)
  if twice_the_rest > unit or (twice_the_rest == unit and amount > 0) {
    below + unit
  } else {
    below
  }
}

pub table Unreadable | reason: Str {
  malformed          | "isn't an amount such as 1250, 1,250.75 or -$40"
  part_of_cent       | "has more than two decimal places"
  too_large          | "is too large"
}

spec fn are_digits(text: [u8]) -> Bool {
  text.size > 0 and every byte in text { '0' <= byte <= '9' }
}

// The cents that a text stands for, however many that is. It has an optional minus sign, an
// optional dollar sign, the dollars, and then an optional point with one or two digits. The dollars
// are plain digits, or else have a comma before every three and no leading zero.
pub spec fn cents_in(text: [u8]) -> Int fails Unreadable {
  unsigned = text.strip_prefix("-") else text
  (dollars, fraction) = (unsigned.strip_prefix("$") else unsigned).cut('.')
  digits = dollars.filter(byte => byte != ',')
  if not are_digits(digits) { fail :malformed }
  whole = value_of_digits(digits, 10)
  if dollars != digits and dollars != decimal_with_commas(whole) { fail :malformed }

  var cents = 100 * whole
  if fraction is some(places) {
    if not are_digits(places) { fail :malformed }
    if places.size > 2 { fail :part_of_cent }
    cents += 10 * digit_of(places[0])
    if places.size == 2 { cents += digit_of(places[1]) }
  }

  if unsigned == text { cents } else { -cents }
}

// Anything that may mean another amount is refused, such as 12,50 or a spreadsheet's 1.23E+11.
pub fn read(text: Str) -> Int {
  claim never panics
  claim terminates
  claim if cents_in(text) fails reason { fails reason }
  claim if cents_in(text) returns exact {
    if -(1 << 63) <= exact < 1 << 63 { succeeds and result == exact } else { fails :too_large }
  }

  is_negative = text.starts_with("-")
  (dollars, fraction) = text.trim_prefix("-").trim_prefix("$").cut('.')
  cents = fraction else "00"
  digits = dollars.replace(",", "")
  proof replacing_commas_drops_them(dollars)
  if not is_digits(digits) or not is_digits(cents) { fail Unreadable.malformed }
  proof one_decimal(digits)
  if dollars != digits and (dollars != digits.with_commas() or digits.starts_with("0")) {
    fail Unreadable.malformed
  }

  if cents.size > 2 { fail Unreadable.part_of_cent }
  whole = digits.parse_digits(10) else fail Unreadable.too_large
  pennies = if cents.size == 2 { Int(cents[1] - '0') } else { 0 }
  amount = i128(whole) * 100 + Int(cents[0] - '0') * 10 + pennies
  Int.of(if is_negative { -amount } else { amount }) else fail Unreadable.too_large
}

fn is_digits(text: Str) -> Bool {
  claim result == are_digits(text)

  not text.is_empty() and text.bytes.all(byte => byte.is_digit())
}

pub spec fn spells(text: [u8], amount: Int) -> Bool {
  opaque
  cents_in(text) returns cents and cents == amount
}

pub spec fn spells_change(text: [u8], amount: Int) -> Bool {
  opaque
  if amount > 0 {
    text.strip_prefix("+") is some(rest) and spells(rest, amount)
  } else {
    spells(text, amount)
  }
}

// The digit in a decimal place, counting from 0. One that's left off is zero.
spec fn digit_at(fraction: [u8], place: Int) -> Int {
  if fraction.get(place) is some(byte) { digit_of(byte) } else { 0 }
}

// Read as thousands of dollars, `text` is exactly `amount` cents. It has an optional minus sign,
// the whole thousands with their commas, and then an optional point with up to five digits.
pub spec fn spells_thousands(text: [u8], amount: Int) -> Bool {
  opaque
  unsigned = text.strip_prefix("-") else text
  (thousands, after_point) = unsigned.cut('.')
  whole = value_of_digits(thousands.filter(byte => byte != ','), 10)
  fraction = after_point else []
  cents = 100_000 * whole
    + 10_000 * digit_at(fraction, 0)
    + 1000 * digit_at(fraction, 1)
    + 100 * digit_at(fraction, 2)
    + 10 * digit_at(fraction, 3)
    + digit_at(fraction, 4)
  thousands == decimal_with_commas(whole)
    and (after_point is none or (are_digits(fraction) and fraction.size <= 5))
    and if unsigned == text { amount == cents } else { amount == -cents and cents > 0 }
}

// Writes an amount as 1,250.00.
pub fn with_cents(amount: Cents) -> Text {
  claim never panics
  claim terminates
  claim spells(result, amount), result.size <= 64

  proof written_amounts_read_back(amount)
  "{sign_and_whole(amount, 100)}.{Int((amount % 100).abs()).zero_pad(2)}"
}

// Writes a multiple of `unit`, leaving off the cents if no multiple has any.
pub fn in_unit(amount: Cents, unit: Unit) -> Text {
  require amount % unit == 0
  claim never panics
  claim terminates
  claim spells(result, amount), result.size <= 64

  proof written_amounts_read_back(amount)
  if unit % 100 == 0 { sign_and_whole(amount, 100) } else { with_cents(amount) }
}

// A cent is 0.00001 of a thousand dollars, so no amount needs more than five.
pub type DecimalPlaces = Int where 0 <= it <= 5

// The fewest decimal places that show `amount` exactly, in thousands of dollars.
pub fn places_in_thousands(amount: Cents) -> DecimalPlaces {
  claim never panics
  claim terminates
  claim has_enough_places(amount, result)
  claim (result == 0) == (amount % 100_000 == 0)

  for places in 0..5 {
    if amount % 10.pow(5 - places) == 0 { return places }
  }

  5
}

// Writes an amount in thousands of dollars, as 1,250 or -0.5.
pub fn in_thousands(amount: Cents, places: DecimalPlaces) -> Text {
  require places >= places_in_thousands(amount)
  claim never panics
  claim terminates
  claim spells_thousands(result, amount), result.size <= 66
  claim if places == 0 { not result.has('.') }

  proof written_thousands_read_back(amount, places)
  whole = sign_and_whole(amount, cents_per_thousand)
  if places == 0 { return whole }
  "{whole}.{Int((amount % cents_per_thousand).abs()).zero_pad(5)[..places]}"
}

// Writes a change as +250.00, -250.00 or 0.00.
pub fn as_change(amount: Cents) -> Text {
  claim never panics
  claim terminates
  claim spells_change(result, amount)

  if amount > 0 { "+{with_cents(amount)}" } else { with_cents(amount) }
}

// How many cents a printed 1 stands for, which is a dollar's or a thousand dollars'.
type Denomination = Int where it >= 100

// Writes an amount's sign, and how many whole times `denomination` goes into it.
fn sign_and_whole(amount: Cents, denomination: Denomination) -> Text {
  claim never panics
  claim result == whole_text(amount, denomination), result.size <= 60

  whole = "{(amount / denomination).abs()}".with_commas()
  if amount < 0 { "-{whole}" } else { whole }
}
