// What several modules' tests share: small grids, ways to write an amount, and characters to put in
// a name.
import unicode
import ./grid { Grid }
import ./money { Cents }

// The height or width of a table that's small enough to try every rounding of.
pub type Side = Int where 1 <= it <= 3

pub fn grid_of(rows: List<List<Cents>>) -> Grid {
  Grid.of(rows[0].size, rows) else panic("the rows are alike")
}

pub type Places = Int where 0 <= it <= 2
pub type Padding = Int where 0 <= it <= 2

// Amounts are written here with none of the program's code, nor std's formatting of decimals and
// commas.
pub data Style {
  has_dollar_sign: Bool = false,
  has_commas: Bool = true,
  least_places: Places = 2,    // more are written if the amount needs them
  leading_zeros: Padding = 0,  // only without commas
}

pub fn Style.write(self, amount: i128) -> Text {
  digits = "{amount.abs() / 100}"
  var text = if amount < 0 { "-" } else { "" }
  if @has_dollar_sign { text.add("$") }
  if not @has_commas { text.add("0".repeat(@leading_zeros)) }
  for at in 0..digits.size {
    if @has_commas and at > 0 and (digits.size - at) % 3 == 0 { text.add(",") }
    text.add(digits[at..at + 1])
  }

  (dimes, pennies) = (amount.abs() / 10 % 10, amount.abs() % 10)
  if pennies != 0 or @least_places == 2 { return "{text}.{dimes}{pennies}" }
  if dimes != 0 or @least_places == 1 { return "{text}.{dimes}" }
  text
}

// Writes an amount in thousands of dollars, by moving its point three digits to the left and
// dropping the zeros that are past `least_places`.
pub fn as_thousands(amount: i128, least_places: Int = 0) -> Text {
  digits = "{amount.abs()}".pad_start(6, '0')
  var fraction = copy digits[digits.size - 5..]
  while fraction.size > least_places and fraction.ends_with("0") { _ = fraction.pop() }
  sign = if amount < 0 { "-" } else { "" }
  whole = Style { least_places: 0 }.write(amount.abs() / 100_000 * 100)
  if fraction.is_empty() { "{sign}{whole}" } else { "{sign}{whole}.{fraction}" }
}

// Every character in a Unicode category or with a Unicode property, such as "Zs".
pub fn characters(property: Str) -> List<Char> {
  ranges = unicode.property_ranges(property) else panic("Unicode has that property")
  var found = List<Char>()
  for range in ranges.chunks(2) {
    for code in range[0]..=range[1] { found.push(Char.of(u32(code)) else panic("a character")) }
  }

  found
}
