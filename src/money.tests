import ./helpers { Places, Style, as_thousands }

test "an amount goes to the nearest multiple, and a half away from zero" {
  amounts: List<Cents> = [0, 49, 50, 100, 151, -49, -50, -100, -151]
  expect amounts.map(amount => nearest_multiple(amount, 100))
    == [0, 0, 100, 100, 200, 0, -100, -100, -200]
}

test "amounts are read as a spreadsheet writes them" {
  expect read("0") == 0
  expect read("1250") == 125_000
  expect read("007") == 700
  expect read("0.07") == 7
  expect read("1,250.7") == 125_070
  expect read("$1,234,567.89") == 123_456_789
  expect read("-$40") == -4000
  expect read("-0.50") == -50
}

test "what may mean another amount is refused" {
  expect read(
    each("", "-", "$", ".", "5.", ".5", "--5", "$$5", "$-5", "+5", "(5)", "1 000", "five")
  ) fails :malformed
  expect read(
    each("12,50", "1,2345", ",123", "123,", "0,125", "1.250,75", "1.2.3", "1.23E+11", "1e3")
  ) fails :malformed
  expect read(each("0.005", "60.000")) fails :part_of_cent
}

test "an amount has 64 bits" {
  expect read("92,233,720,368,547,758.07") == Int.max_value()
  expect read("-92,233,720,368,547,758.08") == Int.min_value()
  expect read("92,233,720,368,547,758.08") fails :too_large
}

test "every amount reads back as it was written" (amount: Int) {
  expect read(with_cents(amount)) == amount
}

test "an amount is read the same in every style" (amount: Int, zeros: Places, style: Style) {
  round_amount = amount - amount % 10.pow(zeros)  // so that the cents can often be left off
  expect read(style.write(round_amount)) == round_amount
}

test "an amount beyond 64 bits is refused in every style" (excess: u64, style: Style) {
  scale = i128(each(1, 100, Int.max_value()))
  expect read(style.write(i128(Int.max_value()) + 1 + i128(excess) * scale)) fails :too_large
  expect read(style.write(i128(Int.min_value()) - 1 - i128(excess) * scale)) fails :too_large
}

test "a third decimal place is refused, even if it's zero" (amount: Int, more: u16, style: Style) {
  expect read("{Style { ..style, least_places: 2 }.write(amount)}{more}") fails :part_of_cent
}

test "a stray character is refused wherever it is" (amount: Int, style: Style, position: u8) {
  var text = style.write(amount)
  stray = each(" ", "+", "e", "E", "_", "'", "(", "/", ":", "\u{0}", "\u{a0}", "−", "€", "٣")
  text.insert(Int(position) % (text.size + 1), stray)
  expect read(text) fails :malformed
}

test "a comma is accepted only between thousands" {
  digits = "1234567890"[..each(1..=10)]
  for places in 1..1 << (digits.size + 1) {
    // Each bit puts a comma that many digits from the end.
    var text = copy digits
    for place in 0..=digits.size {
      if ((places >> place) & 1) == 1 { text.insert(digits.size - place, ",") }
    }

    if places == 0b10_0100_1000 % (1 << digits.size) {
      expect read(text) == read(digits)
    } else {
      expect read(text) fails :malformed
    }
  }
}

test "cents are written only where there can be some" {
  expect in_unit(-123_400_000, 100_000) == "-1,234,000"
  expect in_unit(0, 100) == "0"
  expect in_unit(100_000, 250) == "1,000.00"
}

test "amounts beyond 64 bits are written in full" (high: Int, low: u32) {
  amount = i128(high) * (1 << 32) + low
  expect with_cents(amount) == Style {}.write(amount)
  expect in_unit(amount * 100, 100) == Style { least_places: 0 }.write(amount * 100)
}

test "whole thousands are written without their last three zeros" {
  amounts: List<Cents> = [1_200_000, 125_000_000, -300_000, 0, 100_000_000_000]
  expect amounts.all(amount => places_in_thousands(amount) == 0)
  expect amounts.map(amount => in_thousands(amount, 0)) == ["12", "1,250", "-3", "0", "1,000,000"]
}

test "part of a thousand is written to the cent, and keeps its sign" {
  amounts: List<Cents> = [1_250_000, -50_000, 25_000, 100_100, 10, -1]
  expect amounts.map(amount => in_thousands(amount, places_in_thousands(amount)))
    == ["12.5", "-0.5", "0.25", "1.001", "0.0001", "-0.00001"]
  expect in_thousands(1_250_000, 2) == "12.50"
}

test "any amount in thousands has its own digits, even beyond 64 bits" (high: Int, low: u32) {
  drawn = i128(high) * (1 << 32) + low
  amount = drawn - drawn % 10.pow(each(0..=5))
  fewest = places_in_thousands(amount)
  expect in_thousands(amount, fewest) == as_thousands(amount)
  for places in fewest..=5 {
    expect in_thousands(amount, places) == as_thousands(amount, places)
  }
}

test "a change has a sign, unless it's nothing" {
  expect as_change(123_456) == "+1,234.56"
  expect as_change(-5) == "-0.05"
  expect as_change(0) == "0.00"
}
