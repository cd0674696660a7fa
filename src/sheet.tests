fn refusal(text: Str) -> Text {
  _ = read(text) catch e { return "{e}" }
  "accepted"
}

test "a table has classes down the side and funds across the top" {
  sheet = read("Class,Library,Athletics\n1975,1200.50,3\n1976,0,-4\n")
  expect sheet.corner == "Class"
  expect sheet.classes == ["1975", "1976"]
  expect sheet.funds == ["Library", "Athletics"]
  expect sheet.gifts.rows == [[120_050, 300], [0, -400]]
}

test "a spreadsheet's export is read, and a blank cell is no gift" {
  sheet = read("\u{feff},\"Arts, Music\", Library \r\n,,\r\n\r\n1975,\"$1,200.50 \",\r\n")
  expect sheet.corner == ""
  expect sheet.funds == ["Arts, Music", "Library"]
  expect sheet.gifts.rows == [[120_050, 0]]
}

test "spaces around a quoted cell are ignored" {
  sheet = read("\u{feff} \"Class\", \"Arts, Music\" ,B\r\n\"1975\" ,\t\"1,200\" , \"\" \r\n")
  expect sheet.corner == "Class"
  expect sheet.funds == ["Arts, Music", "B"]
  expect sheet.gifts.rows == [[120_000, 0]]
}

test "an amount that's only partly in quotes is refused" {
  amount = each(`"1" 2`, `1 "2"`, `"1" "2"`, `"1"2`, ` "1`)
  expect refusal("Class,A\n1975,{amount}\n").starts_with("line 2: ")
}

test "a table needs a class and a fund" {
  expect refusal(each("", "\n,,\n")) == "the table is empty"
  expect refusal("Class;A\n1975;1")
    == "line 1: expected a heading and then the funds, with commas between"
  expect refusal("Class,A\n") == "line 1: there are no classes below the funds"
}

test "each class and fund needs a name of its own" {
  expect refusal("Class,A,\n1975,1,2") == "line 1: a fund has no name"
  expect refusal("Class,A\n1975,1\n,2") == "line 3: a class has no name"
  expect refusal("Class,Arts,ARTS\n1975,1,2") == `line 1: the fund "ARTS" appears twice`
  expect refusal("Class,A\n1975,1\n\n1975 ,2") == `line 4: the class "1975" appears twice`
}

test "totals in the file aren't counted as gifts" {
  expect refusal("Class,A,TOTAL\n1975,1,1")
    == `line 1: leave out "TOTAL", since the totals are worked out for you`
  expect refusal("Class,A\n1975,1\n{each("Total:", "Fund total")},1").contains("leave out")
  expect refusal("Class,Total Wellness Fund\n1975,1") == "accepted"
  expect refusal("Class,A\n1975,1\nGrand Total,1")
    == `line 3: leave out "Grand Total", since the totals are worked out for you`
}

test "a name can't hide behind an invisible character or its spacing" {
  expect refusal("Class,A\n1975,1\nTotal\u{200e},1").starts_with("line 3: leave out")
  expect refusal("Class,A\n1975,1\nGrand  Total,1").starts_with("line 3: leave out")
  expect refusal("Class,A,\"Grand\nTotal\"\n1975,1,1").starts_with("line 1: leave out")
  expect refusal("Class,A\n1975,1\n\u{feff}1975,1").ends_with("appears twice")
  expect refusal("Class,A\n1975,1\n\u{200e},1") == "line 3: a class has no name"
}

test "a row needs one readable amount for each fund" {
  expect refusal("Class,A,B\n1975,1") == "line 2: expected 2 amounts, but found 1"
  expect refusal("Class,A\n1975,1,200")
    == "line 2: expected 1 amount, but found 2 (an amount with a comma needs quotes)"
  expect refusal("Class,A,B\n1975,1,0.125")
    == `line 2: "0.125" under B has more than two decimal places`
  expect refusal("Class,A\n1975,\"1").starts_with("line 2: ")
}

test "the first mistake is reported, whatever comes after it" {
  later = each("1976,lots", "1976", ",1", "Total,1", "1976,\"1", "1976,1\"2", "1976,1\r2")
  expect refusal("Class,A,a\n1975,1,2\n{later}") == `line 1: the fund "a" appears twice`
  expect refusal("Class,A\n1975,1.005\n{later}")
    == `line 2: "1.005" under A has more than two decimal places`
  expect refusal("Class,A\n1975,1\"2\n{later}") == "line 2: an unquoted cell contains a quote"
}

test "a damaged file is read or refused, and never panics" (position: u16, new_byte: u8?) {
  var bytes = copy "Class,\"A, B\",C\r\n1975,\"-$1,200.50\",\r\n1976,0,7\r\n".bytes
  at = Int(position) % bytes.size
  if new_byte is some(byte) { bytes[at] = byte } else { bytes.truncate(at) }
  _ = refusal(bytes.utf8_lossy())
}
