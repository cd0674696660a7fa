import ./helpers { Style, characters }

pub fn refusal(text: Str, group_by: Str? = none) -> Text {
  _ = read(text, group_by) catch e { return "{e}" }
  "accepted"
}

pub fn quoted(name: Str) -> Text { "\"{name.replace("\"", "\"\"")}\"" }

test "a table has classes down the side and funds across the top" {
  sheet = read("Class,Library,Athletics\n1975,1200.50,3\n1976,0,-4\n")
  expect sheet.corner == "Class"
  expect sheet.classes == ["1975", "1976"]
  expect sheet.funds == ["Library", "Athletics"]
  expect sheet.gifts.rows == [[120_050, 300], [0, -400]]
}

test "a spreadsheet's export is read, and a blank cell is no gift" {
  sheet = read("\u{feff},\"Arts, Music\", Library \r\n,,\r\n\r\n1975,\"$1,200.50 \",\r\n")
  expect sheet.corner == ""
  expect sheet.funds == ["Arts, Music", "Library"]
  expect sheet.gifts.rows == [[120_050, 0]]
}

test "spaces around a quoted cell are ignored" {
  sheet = read("\u{feff} \"Class\", \"Arts, Music\" ,B\r\n\"1975\" ,\t\"1,200\" , \"\" \r\n")
  expect sheet.corner == "Class"
  expect sheet.funds == ["Arts, Music", "B"]
  expect sheet.gifts.rows == [[120_000, 0]]
}

test "an amount that's only partly in quotes is refused" {
  amount = each(`"1" 2`, `1 "2"`, `"1" "2"`, `"1"2`, ` "1`)
  expect refusal("Class,A\n1975,{amount}\n").starts_with("line 2: ")
}

test "a table needs a class and a fund" {
  expect refusal(each("", "\n,,\n")) == "the table is empty"
  expect refusal("Class;A\n1975;1")
    == "line 1: expected a heading and then the funds, with commas between"
  expect refusal("Class,A\n") == "line 1: there are no classes below the funds"
}

type Blanks = Int where 0 <= it <= 3

test "a first row that could be a class is refused, before its cells are checked as names" (
  gifts: [Int?; 3],
  style: Style,
  blank_rows: Blanks,
) {
  class = each("1975", "Class of '09", "0", "1970s Total")
  cells = gifts[..each(1..=3)].map(gift => gift.map(cents => style.write(cents)) else " ")
  row = "{class},{cells.map(cell => quoted(cell)).join(",")}"
  expect refusal("{",\n".repeat(blank_rows)}{row}\n{each("", "1990,1,2,3,4", "1990,lots")}")
    == "line {blank_rows + 1}: the first row has to name the funds"
}

test "a first row names the funds if its first cell has no digit, or another isn't a gift" {
  expect refusal("{each("Class", "", "Friends", "٣", "Class²")},4010,4020\n1975,1,2") == "accepted"
  name = quoted(each("Library", "4010-A", "40.105", "12,50", "92,233,720,368,547,758.08"))
  expect refusal("FY 2026,{each("{name},4020", "4010,{name}")}\n1975,1,2") == "accepted"
  expect refusal("FY 2026,Library,\n1975,1,2") == "line 1: a fund has no name"
  expect refusal("1975;1;2\n1990;1;2")
    == "line 1: expected a heading and then the funds, with commas between"
}

test "each class and fund needs a name of its own" {
  expect refusal("Class,A,\n1975,1,2") == "line 1: a fund has no name"
  expect refusal("Class,A\n1975,1\n,2") == "line 3: a class has no name"
  expect refusal("Class,Arts,ARTS\n1975,1,2") == `line 1: the fund "ARTS" appears twice`
  expect refusal("Class,A\n1975,1\n\n1975 ,2") == `line 4: the class "1975" appears twice`
}

test "totals in the file aren't counted as gifts" {
  expect refusal("Class,A,TOTAL\n1975,1,1")
    == `line 1: leave out "TOTAL", since the totals are worked out for you`
  expect refusal("Class,A\n1975,1\n{each("Total:", "Fund total")},1").contains("leave out")
  expect refusal("Class,Total Wellness Fund\n1975,1") == "accepted"
  expect refusal("Class,A\n1975,1\nGrand Total,1")
    == `line 3: leave out "Grand Total", since the totals are worked out for you`
}

test "a row needs one readable amount for each fund" {
  expect refusal("Class,A,B\n1975,1") == "line 2: expected 2 amounts, but found 1"
  expect refusal("Class,A\n1975,1,200")
    == "line 2: expected 1 amount, but found 2 (an amount with a comma needs quotes)"
  expect refusal("Class,A,B\n1975,1,0.125")
    == `line 2: "0.125" under B has more than two decimal places`
  expect refusal("Class,A\n1975,\"1").starts_with("line 2: ")
}

test "the first mistake is reported, whatever comes after it" {
  later = each("1976,lots", "1976", ",1", "Total,1", "1976,\"1", "1976,1\"2", "1976,1\r2")
  expect refusal("Class,A,a\n1975,1,2\n{later}") == `line 1: the fund "a" appears twice`
  expect refusal("Class,A\n1975,1.005\n{later}")
    == `line 2: "1.005" under A has more than two decimal places`
  expect refusal("Class,A\n1975,1\"2\n{later}") == "line 2: an unquoted cell contains a quote"
}

test "a damaged file is read or refused, and never panics" (position: u16, new_byte: u8?) {
  var bytes = copy "Class,\"A, B\",C\r\n1975,\"-$1,200.50\",\r\n1976,0,7\r\n".bytes
  at = Int(position) % bytes.size
  if new_byte is some(byte) { bytes[at] = byte } else { bytes.truncate(at) }
  _ = refusal(bytes.utf8_lossy())
  for heading in ["Class", "C"] { _ = refusal(bytes.utf8_lossy(), heading) }
}

// The table with a column of groups put in at `column`. No cell may have a comma.
fn with_groups(table: Str, column: Int, groups: [Str]) -> Text {
  var lines = List<Text>()
  for at, line in table.lines() {
    var cells = line.split(',').map(cell => copy cell)
    cells.insert(column, groups[at])
    lines.push(cells.join(","))
  }

  lines.join("\n")
}

test "the column of groups may be anywhere, and the rest is read as it is without one" {
  table = "Class,A,B\n1975,1,2\n1980,3,\n1976,5,6"
  sheet = read(with_groups(table, each(0..=3), ["Decade", "70s", "1980", " 70S "]), "Decade")
  plain = read(table)
  expect (sheet.corner, sheet.classes, sheet.funds) == (plain.corner, plain.classes, plain.funds)
  expect sheet.gifts == plain.gifts
  expect sheet.group_names == ["70s", "1980", "70S"]
  expect sheet.groups.outline.subtotal_of == [0, none, 0]
}

test "the rest has the same mistakes as it does without a column of groups" {
  table = each(
    "Class,A",
    "1975,1\n1976,2",
    "Class,\n1975,1",
    "Class,A,Total\n1975,1,1",
    "Class,A\n,1",
    "Class,A\nTotal,1",
    "Class,A\n1975,1\n1975,2",
    "Class,A\n1975,lots",
    "Class,A\n1975,1,200",
    "Class,A,B\n1975,1",
  )
  expect refusal(table) != "accepted"
  expect refusal(with_groups(table, each(0..=2), ["Group 1", "a", "b"]), "Group 1")
    == refusal(table)
}

test "the heading and the groups are compared as other names are" {
  other = each("REUNION  classes", "\"Reunion\nclasses\"", "Re\u{ad}union\u{a0}classes\u{200e}")
  sheet =
    read("{other},Class,A\nReunion classes,1,1\nReunion class,2,1\n{other},3,1", " reunion Classes")
  expect sheet.groups.outline.subtotal_of == [0, none, 0]
}

test "just one column has to have the heading, whatever else is wrong with the first row" {
  expect refusal("\n{each("Class,A", "Decade;Class;A", "1975,1", "Class,,Total")}\n1,1", "DECADE ")
    == `line 2: no column is headed "DECADE "`
  expect refusal("{each("Decade,Class,decade", "Decade,Decade", ",Total,Decade,Decade")}", "DECADE")
    == `line 1: more than one column is headed "DECADE"`
  expect refusal(each("Decade", "Decade,Class", "Class,Decade"), "Decade")
    == "line 1: expected a heading and then the funds, with commas between"
  expect refusal(",,\n", "Decade") == "the table is empty"
}

test "a group needs a name that isn't a total's, and is checked before its class" {
  start = "Decade,Class,A\n70s,1975,1\n"
  rest = each(",1976,1", ",1975,1", ",,1", ",Total,lots", ",1976")
  expect refusal("{start}{each("", " ", "\u{200e}")}{rest}", "Decade")
    == "line 3: a group has no name"
  total = each("1970s Total", "Sub-total", "Sum", "All classes", "Total Wellness Fund")
  expect refusal("{start}{total}{rest}", "Decade")
    == "line 3: leave out \"{total}\", since the totals are worked out for you"
}

test "a row is skipped only if its group is blank too, and needs a cell for every heading" {
  expect refusal("Decade,Class,A\n,,\n70s,1975,1\n \n", "Decade") == "accepted"
  expect refusal("Decade,Class,A\n70s,,", "Decade") == "line 2: a class has no name"
  expect refusal("Decade,Class,A\n70s", "Decade") == "line 2: expected 3 cells, but found 1"
  expect refusal("Class,A,Decade\n1975,1", "Decade") == "line 2: expected 3 cells, but found 2"
  expect refusal("Class,Decade,A\n1975,70s", "Decade") == "line 2: expected 1 amount, but found 0"
}

const ditto_refusal = "a quote runs over several rows, so write out any ditto marks"

// Why a table of 3 rows by 3 columns is refused, if the cells at `places` are ditto marks. Any
// column can be the groups, the classes or gifts.
fn refusal_of_dittos(places: [Int], mark: Str, line_end: Str, group_by: Str?) -> Text {
  cells = List.filled_by(9, at => if places.has(at) { copy mark } else { "{at}" })
  rows = cells.chunks(3).map(row => row.join(","))
  refusal("A,B,C{line_end}{rows.join(line_end)}", group_by)
}

test "ditto marks never hide a name or a gift, however many there are and wherever they are" {
  (mark, line_end) = (each(`"`, ` " `), each("\n", "\r\n"))
  headings: List<Str?> = [none, "A", "B", "C"]
  group_by = each(headings)
  expect refusal_of_dittos([], mark, line_end, group_by) == "accepted"
  for choice in 1..512 {
    places = List.filled_by(9, at => at).filter(at => choice / 2.pow(at) % 2 == 1)
    verdict = refusal_of_dittos(places, mark, line_end, group_by)

    // Two rows of nothing but marks read as the cells ",", "\n" and ",". None of those breaks the
    // rule, and the rows hold no name or gift to lose.
    is_just_marks = places == [0, 1, 2, 3, 4, 5] or places == [3, 4, 5, 6, 7, 8]
    expect (verdict == "accepted") == (is_just_marks and group_by == "C")
    if places.size > 1 and places.all(at => at % 3 == places[0] % 3) {
      expect verdict == "line {places[0] / 3 + 2}: {ditto_refusal}"
    }
  }
}

test "a name runs over several rows just if it has a line break, and a comma at either end" {
  (before, after, line) = each(
    ("", ",Group,A\n1975,70s,1", 1),
    ("Class,Group,", "\n1975,70s,1", 1),
    ("Class,Group,A\n\n", ",70s,1", 3),
    ("Class,Group,A\n\"Class of\n1975\",", ",1", 2),
  )
  for code in 0..6.pow(4) {
    parts =
      List.filled_by(4, at => copy ["x", ",", " ", "\u{a0}", "\n", "\r"][code / 6.pow(at) % 6])
    visible = parts.filter(part => part == "x" or part == ",")
    if visible.is_empty() { continue }
    is_wrapped = parts.has("\n") or parts.has("\r")
    is_refused = is_wrapped and (visible.first() == "," or visible.last() == ",")
    expect refusal("{before}{quoted(parts.join(""))}{after}", "Group")
      == if is_refused { "line {line}: {ditto_refusal}" } else { "accepted" }
  }
}

// README.md gives this among the limits on reading.
test "two stray quotes that touch text make the rows between into one cell" {
  sheet = read("Decade,Class,A\n\"1970s,1975,10\n1970s\",1976,20\n1980s,1980,40\n", "Decade")
  expect sheet.group_names == ["1970s,1975,10\n1970s", "1980s"]
  expect sheet.classes == ["1976", "1980"]
  expect sheet.gifts.rows == [[2000], [4000]]
}

test "a quote that runs over rows is its row's first mistake, but comes after an earlier row's" {
  cell = quoted(",\n")
  row = each(",1976,{cell}", "Total,,{cell}", "70s,1975,{cell}", "{cell}", "70s,1976,lots,{cell}")
  expect refusal("Decade,Class,A\n70s,1975,1\n{row}", "Decade") == "line 3: {ditto_refusal}"
  expect refusal("Decade,Class,A\n70s,,1\n{row}", "Decade") == "line 2: a class has no name"
  expect refusal(row, "Decade") == "line 1: {ditto_refusal}"
}

test "the headings are refused on any later row, however they're spelled, grouped or not" {
  (corner, again) = each(
    ("Class", "Class"),
    ("CLASS", "\u{feff}class "),
    ("\"Class\nyear\"", "Class \u{a0}Ye\u{ad}ar"),
    ("Année", "ANNE\u{301}E"),
  )
  var rows: List<Text> = ["CORNER,4010,4020", "1975,1,2", "1976,3,4"]
  at = each(1..=3)
  rows.insert(at, "{again},{each("4010,4020", "4020,4030", ",", "Library,Arts", "4010", "1,2,3")}")
  table = rows.join("\n")
  grouped = with_groups(table, each(0..=2), ["Decade", "70s", "Decade", "70s"])
  expected = "line {corner.lines().size + at}: the row of headings appears again"
  expect refusal(table.replace("CORNER", corner)) == expected
  expect refusal(grouped.replace("CORNER", corner), "Decade") == expected
}

test "only the heading above the classes is kept from them, after the other checks on a name" {
  expect refusal("Decade,Class,A\nClass,{each("Decade", "A", "Class*", "Classes")},1", "Decade")
    == "accepted"
  expect refusal("Class,Class\n1975,1") == "accepted"
  expect refusal(",4010\n,4010") == "line 2: a class has no name"
  expect refusal("Total gifts,4010\nTotal gifts,4010").starts_with("line 2: leave out")
  expect refusal("Decade,Class,4010\n,Class,4010", "Decade") == "line 2: a group has no name"
}
