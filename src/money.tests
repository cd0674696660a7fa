test "an amount goes to the nearest multiple, and a half away from zero" {
  amounts: List<Cents> = [0, 49, 50, 100, 151, -49, -50, -100, -151]
  expect amounts.map(amount => nearest_multiple(amount, 100))
    == [0, 0, 100, 100, 200, 0, -100, -100, -200]
}

test "amounts are read as a spreadsheet writes them" {
  expect read("0") == 0
  expect read("1250") == 125_000
  expect read("007") == 700
  expect read("0.07") == 7
  expect read("1,250.7") == 125_070
  expect read("$1,234,567.89") == 123_456_789
  expect read("-$40") == -4000
  expect read("-0.50") == -50
}

test "what may mean another amount is refused" {
  expect read(
    each("", "-", "$", ".", "5.", ".5", "--5", "$$5", "$-5", "+5", "(5)", "1 000", "five")
  ) fails :malformed
  expect read(
    each("12,50", "1,2345", ",123", "123,", "0,125", "1.250,75", "1.2.3", "1.23E+11", "1e3")
  ) fails :malformed
  expect read(each("0.005", "60.000")) fails :part_of_cent
}

test "an amount has 64 bits" {
  expect read("92,233,720,368,547,758.07") == Int.max_value()
  expect read("-92,233,720,368,547,758.08") == Int.min_value()
  expect read("92,233,720,368,547,758.08") fails :too_large
}

test "every amount reads back as it was written" (amount: Int) {
  expect read(with_cents(amount)) == amount
}

test "cents are written only where there can be some" {
  expect in_unit(-123_400_000, 100_000) == "-1,234,000"
  expect in_unit(0, 100) == "0"
  expect in_unit(100_000, 250) == "1,000.00"
}

test "a change has a sign, unless it's nothing" {
  expect as_change(123_456) == "+1,234.56"
  expect as_change(-5) == "-0.05"
  expect as_change(0) == "0.00"
}
