part of money

proof fn replacing_commas_drops_them(text: [u8]) {
  claim text.replace(",", "") == text.filter(byte => byte != ',')
  decreases text.size

  if text.find_bytes(",") is some(at) {
    replacing_commas_drops_them(text[at + 1..])
    prove text[..at].filter(byte => byte != ',') == text[..at]
  }
}

spec fn whole_text(amount: Int, denomination: Denomination) -> [u8] {
  (if amount < 0 { "-".bytes } else { [] }) + decimal_with_commas(amount.abs() / denomination)
}

proof fn written_amounts_read_back(amount: Int) {
  spec dollars = amount.abs() / 100
  spec cents = amount.abs() % 100
  claim spells(whole_text(amount, 100) + ['.'] + zero_padded(cents, 2), amount)
  claim if amount % 100 == 0 { spells(whole_text(amount, 100), amount) }

  decimal_without_commas(dollars)
  decimal_back(dollars)
  prove zero_padded(cents, 2) == [u8('0' + cents / 10), u8('0' + cents % 10)]
  spec grouped = decimal_with_commas(dollars)
  prove are_digits(decimal(dollars))
  prove '0' <= grouped[0] <= '9'
  prove grouped.cut('.') == (grouped, none)
  prove (grouped + ['.'] + zero_padded(cents, 2)).cut('.') == (grouped, some(zero_padded(cents, 2)))
}

// In thousands, the amount has only zeros past this many decimal places.
spec fn has_enough_places(amount: Int, places: Int) -> Bool {
  (places >= 1 or amount % 100_000 == 0)
    and (places >= 2 or amount % 10_000 == 0)
    and (places >= 3 or amount % 1000 == 0)
    and (places >= 4 or amount % 100 == 0)
    and (places >= 5 or amount % 10 == 0)
}

proof fn five_digits(n: Int) {
  require 0 <= n < 100_000
  claim zero_padded(n, 5) == [
    u8('0' + n / 10_000),
    u8('0' + n / 1000 % 10),
    u8('0' + n / 100 % 10),
    u8('0' + n / 10 % 10),
    u8('0' + n % 10),
  ]
}

proof fn written_thousands_read_back(amount: Int, places: DecimalPlaces) {
  require has_enough_places(amount, places)

  spec thousands = amount.abs() / 100_000
  spec cents = amount.abs() % 100_000
  spec fraction = zero_padded(cents, 5)[..places]
  claim if places == 0 { spells_thousands(whole_text(amount, 100_000), amount) }
  claim if places > 0 {
    spells_thousands(whole_text(amount, 100_000) + ['.'] + fraction, amount)
  }

  decimal_without_commas(thousands)
  decimal_back(thousands)
  five_digits(cents)
  spec grouped = decimal_with_commas(thousands)
  prove '0' <= grouped[0] <= '9'
  prove grouped.cut('.') == (grouped, none)
  prove (grouped + ['.'] + fraction).cut('.') == (grouped, some(fraction))
}
