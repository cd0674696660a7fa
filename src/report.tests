import unicode
import ./helpers { characters }

fn report_on(csv_text: Str, unit: Unit, scale: Scale = :dollars) -> Report {
  Report.of(sheet.read(csv_text), unit, scale)
}

test "the report has the rounded table, the moves and a summary" {
  expect report_on("Class,Library,Arts\n1975,1400,2450.25\n1976,0,300\n", 100_000).text() == """
    Gifts in dollars, rounded to multiples of $1,000

    Class  Library   Arts  Total
    1975     1,000  3,000  4,000
    1976         0      0      0
    Total    1,000  3,000  4,000

    How far each figure moved, in dollars (rounded minus exact)

    Class  Library     Arts    Total
    1975   -400.00  +549.75  +149.75
    1976      0.00  -300.00  -300.00
    Total  -400.00  +249.75  -150.25

    The figures moved $2,499.50 in all, and the largest move was $549.75.

    """
}

test "a grand total of $700 is printed as 1,000, and not as 0" {
  expect report_on("Class,Scholarships,Library\n1975,0,200\n1990,320,180\n", 100_000).text() == """
    Gifts in dollars, rounded to multiples of $1,000

    Class  Scholarships  Library  Total
    1975              0        0      0
    1990          1,000        0  1,000
    Total         1,000        0  1,000

    How far each figure moved, in dollars (rounded minus exact)

    Class  Scholarships  Library    Total
    1975           0.00  -200.00  -200.00
    1990        +680.00  -180.00  +500.00
    Total       +680.00  -380.00  +300.00

    The figures moved $3,120.00 in all, and the largest move was $680.00.

    """
}

test "a grand total that's exactly halfway goes up" {
  expect report_on("Class,Scholarships,Library\n1975,1240,2110\n1990,3050,4100\n", 100_000).text()
    == """
      Gifts in dollars, rounded to multiples of $1,000

      Class  Scholarships  Library   Total
      1975          2,000    2,000   4,000
      1990          3,000    4,000   7,000
      Total         5,000    6,000  11,000

      How far each figure moved, in dollars (rounded minus exact)

      Class  Scholarships  Library    Total
      1975        +760.00  -110.00  +650.00
      1990         -50.00  -100.00  -150.00
      Total       +710.00  -210.00  +500.00

      The figures moved $3,240.00 in all, and the largest move was $760.00.

      """
}

test "a negative one that's exactly halfway goes down" {
  expect report_on("Class,Scholarships,Library\n1975,-124,\n1990,-11,-115\n", 10_000).text() == """
    Gifts in dollars, rounded to multiples of $100

    Class  Scholarships  Library  Total
    1975           -200        0   -200
    1990              0     -100   -100
    Total          -200     -100   -300

    How far each figure moved, in dollars (rounded minus exact)

    Class  Scholarships  Library   Total
    1975         -76.00     0.00  -76.00
    1990         +11.00   +15.00  +26.00
    Total        -65.00   +15.00  -50.00

    The figures moved $334.00 in all, and the largest move was $76.00.

    """
}

test "a unit that isn't whole dollars is printed with its cents" {
  published = report_on("Class,Arts\n1975,-1.30\n", 25).sections[0]
  expect published.title == "Gifts in dollars, rounded to multiples of $0.25"
  expect published.rows[1] == ["1975", "-1.25", "-1.25"]
}

test "figures that aren't whole thousands keep their values, and their points line up" {
  report = report_on("Class,Library,Arts\n1975,12400,3000\n1976,-480,\n", 50_000, :thousands)
  expect report.text().starts_with("""
    Gifts in thousands of dollars, rounded to multiples of $500

    Class  Library  Arts  Total
    1975      12.5   3.0   15.5
    1976      -0.5   0.0   -0.5
    Total     12.0   3.0   15.0

    """)
}

test "whole thousands have no decimals, even if the unit could need them" {
  rows = report_on(
    "Class,Arts\n1975,12000\n1976,\n",
    each(1, 100, 50_000, 150_000),
    :thousands,
  ).sections[0].rows
  expect rows[1..] == [["1975", "12", "12"], ["1976", "0", "0"], ["Total", "12", "12"]]
}

test "a name that was wrapped in the spreadsheet is printed on one line" {
  funds = "Class,\"Financial\nAid\",Total Wellness Fund\n"
  expect report_on("{funds}\"Parents and \r\nfriends\",12400,3350.25\n", 100_000).text() == """
    Gifts in dollars, rounded to multiples of $1,000

    Class                Financial Aid  Total Wellness Fund   Total
    Parents and friends         13,000                3,000  16,000
    Total                       13,000                3,000  16,000

    How far each figure moved, in dollars (rounded minus exact)

    Class                Financial Aid  Total Wellness Fund    Total
    Parents and friends        +600.00              -350.25  +249.75
    Total                      +600.00              -350.25  +249.75

    The figures moved $2,400.00 in all, and the largest move was $600.00.

    """
}

// What the report should show for a gap in a name, which has only spaces and line breaks.
fn shown_gap(gap: Str) -> Text {
  if gap.has('\n') or gap.has('\r') { " " } else { copy gap }
}

// It takes two reports, since a class can't have the name of the heading above it.
fn report_with_name(name: Str) -> Text {
  report_on("\"{name}\",\"{name}\",Arts\n1975,1,2\n", 100).text()
    + report_on("Class,Library,Arts\n1975,1,2\n\"{name}\",3,4\n", 100).text()
}

test "any gap with a line break is one space wherever a name is printed, and nothing else changes" {
  between = each("é", "\t", "\u{b}", "\u{1b}", "\u{85}", "\u{a0}", "\u{2028}")
  for size in 0..=4 {
    for code in 0..3.pow(size) {
      gap = List.filled_by(size, at => copy [" ", "\n", "\r"][code / 3.pow(at) % 3]).join("")
      unwrapped = "A{shown_gap(gap)}{between}{shown_gap(gap)}B  C"
      printed = report_with_name("A{gap}{between}{gap}B  C")
      expect printed == report_with_name(unwrapped)
      expect printed.count(unicode.format_table([[unwrapped]], []).trim()) == 6
    }
  }
}

test "a name can't break the layout or control the terminal" {
  lines = report_on("Class,\"A\tB\"\n\u{1b}[2J,1\n", 100).text().lines().map(line => copy line)
  expect lines[2..4] == ["Class  A\u{fffd}B  Total", "\u{fffd}[2J     1      1"]
}

// Puts the text in every kind of heading and label. Each table has to be as the library lays it
// out, which is with no direction marks, but for those around the names if `is_marked`.
fn check_marks(text: Str, is_marked: Bool) {
  inner = text.replace("\"", "\"\"")
  table = """
    Group,"<<{inner}>>","<<{inner}1>>","<<{inner}2>>",Arts
    "<<{inner}",1975,1000000000,2,3
    "<<{inner}","<<{inner}3>>",4,5,6
    "{inner}4",<<1980,7,8,9
    """
  report = Report.of(sheet.read(table, "Group"), 100, :dollars)
  mark = if is_marked { "\u{200e}" } else { "" }
  var expected = ""
  for section in report.sections {
    var lines = unicode.format_table(section.rows, [:left, :right, :right, :right, :right])
    for ending in [">>", " total", "4)"] { lines = lines.replace(ending, "{ending}{mark}") }
    expected.add("{section.title}\n\n{lines.replace("<<", "{mark}<<")}\n")
  }

  expect report.text() == "{expected}{report.summary}\n"
}

test "a letter or digit of a right-to-left script puts marks around any heading or label" {
  script = each("Hebrew", "Arabic", "Syriac", "Thaana", "Nko", "Mandaic", "Adlam", "Phoenician")
  for char in characters(script) {
    if unicode.is_letter(char) or unicode.is_digit(char) { check_marks("{char}", true) }
  }
}

test "the marks start and stop at the ends of each right-to-left range" {
  (first, last) =
    each((0x590, 0x8ff), (0xfb1d, 0xfdff), (0xfe70, 0xfefc), (0x10800, 0x10fff), (0x1e800, 0x1efff))
  for code in [first - 1, first, last, last + 1] {
    check_marks("{Char.of(u32(code)) else panic("a character")}", first <= code <= last)
  }
}

test "the file's own marks and controls neither bring marks nor disturb them" {
  for char in characters("Cc") + characters("Z") + characters("Cf") {
    is_in_range = char is '\u{590}'..='\u{8ff}'

    // That mark isn't printed.
    check_marks("{char}", is_in_range and char != '\u{61c}')
    check_marks("{char}\u{5d0}{char}", true)
  }
}

test "a name takes the same width with marks and without" {
  name = each("Café", "e\u{301}", "図書館", "👩\u{200d}🎓", "❤\u{fe0f}", "❤\u{200e}\u{fe0f}", "🇮🇱")
  check_marks(name, false)
  check_marks("\u{5d0}\u{5b8}{name}", true)
}

test "the names play no part in settling a tie" {
  (first, second) = each(("A", "B"), ("B", "A"), ("zz", "y"), ("1990", "1975"), ("É", "e"))
  (upper, lower) = each(("1975", "1990"), ("1990", "1975"), ("B", "a longer name"))
  rows = report_on(
    "{each("", "Class")},{first},{second}\n{upper},5,5\n{lower},5,5\n",
    1000,
  ).sections[0].rows
  expect rows[1..3] == [[upper, "0", "10", "10"], [lower, "10", "0", "10"]]
}

type GroupNumber = Int where 0 <= it <= 3

// Both tables' figures, for classes that each have a group and two gifts. The gifts are in halves
// of the unit, so that there are many ties.
fn figures_in_groups(classes: [(GroupNumber, u8, u8)], names: [Str]) -> List<List<Text>> {
  var table = "Group,Class,A,B\n"
  for at, (group, a, b) in classes { table.add("{names[group]},C{at},{a},{b}\n") }
  report = Report.of(sheet.read(table, "Group"), 200, :dollars)
  report.sections.flat_map(section => section.rows.map(row => copy row[1..]))
}

test "renaming the groups changes no figure" (classes: [(GroupNumber, u8, u8); 7]) {
  renamed =
    each(["z", "y", "x", "w"], ["C3", "c2", "C1", "C0"], ["\u{5d0}", "b", "Class", "1970's"])
  expect figures_in_groups(classes, renamed) == figures_in_groups(classes, ["a", "b", "c", "d"])
}
