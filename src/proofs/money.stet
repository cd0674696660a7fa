part of money

proof fn replacing_commas_drops_them(text: [u8]) {
  claim text.replace(",", "") == text.filter(byte => byte != ',')
  decreases text.size

  if text.find_bytes(",") is some(at) {
    replacing_commas_drops_them(text[at + 1..])
    prove text[..at].filter(byte => byte != ',') == text[..at]
  }
}

spec fn whole_text(amount: Int, unit: Unit) -> [u8] {
  (if amount < 0 { "-".bytes } else { [] }) + decimal_with_commas(amount.abs() / unit)
}

proof fn written_amounts_read_back(amount: Int) {
  spec dollars = amount.abs() / 100
  spec cents = amount.abs() % 100
  claim spells(whole_text(amount, 100) + ['.'] + zero_padded(cents, 2), amount)
  claim if amount % 100 == 0 { spells(whole_text(amount, 100), amount) }

  decimal_without_commas(dollars)
  decimal_back(dollars)
  prove zero_padded(cents, 2) == [u8('0' + cents / 10), u8('0' + cents % 10)]
  spec grouped = decimal_with_commas(dollars)
  prove are_digits(decimal(dollars))
  prove '0' <= grouped[0] <= '9'
  prove grouped.cut('.') == (grouped, none)
  prove (grouped + ['.'] + zero_padded(cents, 2)).cut('.') == (grouped, some(zero_padded(cents, 2)))
}
