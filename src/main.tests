// These tests run the real main on a simulated machine.
import server/scenarios { CommandResult, run_command, start_command, write_file }
import ./helpers { Style }
import ./models
import ./money { Cents }

const gifts = "Class,Library,Arts\n1975,1400,2450.25\n"

const expected_report = """
  Gifts in dollars, rounded to multiples of $1,000

  Class  Library   Arts  Total
  1975     1,000  3,000  4,000
  Total    1,000  3,000  4,000

  How far each figure moved, in dollars (rounded minus exact)

  Class  Library     Arts    Total
  1975   -400.00  +549.75  +149.75
  Total  -400.00  +549.75  +149.75

  The figures moved $2,199.00 in all, and the largest move was $549.75.

  """

fn with_tool(scene: fn()) {
  scenarios.run(main, autostart: false, files: [("gifts.csv", gifts)], scene)
}

fn refused(exit_code: u8, message: Str) -> CommandResult {
  CommandResult { exit_code, stderr: "round-gifts: {message}\n" }
}

test "the table comes from a file or from standard input" with scenarios {
  with_tool(() => {
    success = CommandResult { stdout: expected_report }
    expect run_command("--unit 1000 gifts.csv") == success
    expect run_command("-u 1,000.00", input: gifts) == success
    expect run_command("-u 1000 -", input: gifts) == success
  })
}

test "a bad table exits with 1, and prints no figures" with scenarios {
  with_tool(() => {
    expect run_command("-u 1000", input: "{gifts}1976,5,lots\n")
      == refused(1, `line 3: "lots" under Arts isn't an amount such as 1250, 1,250.75 or -$40`)
    write_file("latin.csv", concat(["Class,Caf", [0xe9], "\n1975,1\n"]))
    expect run_command("-u 1000 latin.csv")
      == refused(1, "the table has to be saved as CSV in UTF-8")
  })
}

test "totals with a longer name aren't counted as gifts" with scenarios {
  with_tool(() => {
    reason = "since the totals are worked out for you"
    classes = "Class,Scholarships,Library\n1975,1000,2000\n1976,1000,2000\n"
    for name in ["Total giving", "1970s Total"] {
      expect run_command("--unit 1000", input: "{classes}{name},2000,4000\n")
        == refused(1, "line 4: leave out \"{name}\", {reason}")
    }

    funds = "Class,Unrestricted,Parents,Annual Fund Total,Library\n1975,1000,2000,3000,500\n"
    expect run_command("--unit 1000", input: funds)
      == refused(1, "line 1: leave out \"Annual Fund Total\", {reason}")
  })
}

test "without the row of funds, the first class isn't taken for headings" with scenarios {
  with_tool(() => {
    classes = "1975,12400,3350.25\n1990,8425.50,100\n2005,4380,460.75\n"
    expect run_command("--unit 1000", input: classes)
      == refused(1, "line 1: the first row has to name the funds")
  })
}

test "funds may go by their account numbers" with scenarios {
  table = "Class,4010,4020\n1975,12400,3350.25\n1990,8425.50,100\n"
  stdout = """
    Gifts in dollars, rounded to multiples of $1,000

    Class    4010   4020   Total
    1975   13,000  3,000  16,000
    1990    8,000      0   8,000
    Total  21,000  3,000  24,000

    How far each figure moved, in dollars (rounded minus exact)

    Class     4010     4020    Total
    1975   +600.00  -350.25  +249.75
    1990   -425.50  -100.00  -525.50
    Total  +174.50  -450.25  -275.75

    The figures moved $3,151.50 in all, and the largest move was $600.00.

    """
  with_tool(() => {
    expect run_command("--unit 1000", input: table) == CommandResult { stdout }
  })
}

test "a name in a message can't control the terminal" with scenarios {
  with_tool(() => {
    expect run_command("-u 1", input: "Class,A\n\u{1b}[2J,1\n\u{1b}[2J,1\n")
      == refused(1, `line 3: the class "\x1b[2J" appears twice`)
  })
}

test "a bad unit or a missing file exits with 2" with scenarios {
  with_tool(() => {
    expect run_command("-u 0 gifts.csv") == refused(2, "--unit has to be more than zero")
    expect run_command("--unit=-5 gifts.csv") == refused(2, "--unit has to be more than zero")
    expect run_command("-u 0.001 gifts.csv")
      == refused(2, `--unit "0.001" has more than two decimal places`)
    expect run_command("gifts.csv").exit_code == 2
    expect run_command("-u 1000 x") == refused(2, `"x": no such file or folder`)
  })
}

test "a reader that goes away ends the tool with 141" with scenarios {
  with_tool(() => {
    process = start_command("-u 1000 gifts.csv")
    process.close_output()
    expect process.wait_for_exit(1m) == 141
  })
}

type Side = Int where 1 <= it <= 3

data Gift { cents: Int, style: Style, is_padded: Bool }

data DrawnTable { gifts: [Gift; 9], height: Side, width: Side, is_from_windows: Bool }

const class_names: List<Text> = ["1990", "Class of '75", "Friends"]
const fund_names: List<Text> = ["Library", "Arts, Music", "Café"]

fn DrawnTable.classes(self) -> List<Text> { copy class_names[..@height] }

fn DrawnTable.funds(self) -> List<Text> { copy fund_names[..@width] }

fn DrawnTable.entries(self) -> List<Cents> {
  @gifts[..@height * @width].map(gift => i128(gift.cents))
}

fn Gift.cell(self) -> Text {
  amount = if @cents == 0 and @style.least_places == 0 { "" } else { @style.write(@cents) }
  cell = if amount.contains(",") { "\"{amount}\"" } else { amount }
  if @is_padded { " {cell} " } else { cell }
}

fn DrawnTable.csv(self) -> Text {
  var lines: List<Text> = ["Class,{@funds().map(fund => "\"{fund}\"").join(",")}"]
  for row, class in @classes() {
    cells = @gifts[row * @width..][..@width].map(gift => gift.cell())
    lines.push("{class},{cells.join(",")}")
  }

  if @is_from_windows { "\u{feff}{lines.join("\r\n")}\r\n,,\r\n" } else { lines.join("\n") }
}

// Cells are at least two spaces apart.
fn cells_in(printed: Str) -> List<List<Text>> {
  printed.lines().map(line => {
    line.split_text("  ").map(cell => copy cell.trim()).filter(cell => not cell.is_empty())
  })
}

fn cents_in(cell: Str) -> Cents {
  number = i128.parse(cell.replace(",", "").replace(".", "")) catch _ { panic("not a figure") }
  if cell.contains(".") { number } else { number * 100 }
}

// The cells that a printed table of these figures should have.
fn DrawnTable.labeled(self, figures: [Text]) -> List<List<Text>> {
  var rows: List<List<Text>> = [["Class"] + @funds() + ["Total"]]
  for row, label in @classes() + ["Total"] {
    rows.push([label] + figures[row * (@width + 1)..][..@width + 1])
  }

  rows
}

// Takes only the rounded entries from the report, and works out what all the rest has to be.
fn check_report(report: Str, drawn: DrawnTable, unit: Unit) {
  parts = report.split_text("\n\n").list()
  expect parts.size == 5
  entries = cells_in(parts[1])[1..=drawn.height].flat_map(row => row[1..=drawn.width].map(cents_in))
  rounded = models.model_figures(entries, drawn.width)
  exact = models.model_figures(drawn.entries(), drawn.width)
  least = models.least_distance_of_all(drawn.entries(), drawn.width, unit)
  expect models.model_distance(exact, rounded, unit) == least

  style = Style { least_places: if unit % 100 == 0 { 0 } else { 2 } }
  expect parts[0] == "Gifts in dollars, rounded to multiples of ${style.write(unit)}"
  expect cells_in(parts[1]) == drawn.labeled(rounded.map(figure => style.write(figure)))

  moves = List.filled_by(exact.size, at => rounded[at] - exact[at])
  signed = moves.map(move => "{if move > 0 { "+" } else { "" }}{Style {}.write(move)}")
  expect parts[2] == "How far each figure moved, in dollars (rounded minus exact)"
  expect cells_in(parts[3]) == drawn.labeled(signed)

  largest = moves.map(move => move.abs()).max() else panic("there's a figure")
  (in_all, at_most) = (Style {}.write(least), Style {}.write(largest))
  expect parts[4] == "The figures moved ${in_all} in all, and the largest move was ${at_most}.\n"
}

test "a drawn table is followed from its CSV to the printed report" (
  drawn: DrawnTable,
  drawn_unit: Unit,
  unit_style: Style,
) with scenarios {
  with_tool(() => {
    for unit in [drawn_unit, 250, 100_000] {
      command = "--unit {unit_style.write(unit)}"
      first = run_command(command, input: drawn.csv())
      expect first.exit_code == 0 and first.stderr == ""
      check_report(first.stdout, drawn, unit)
      expect run_command(command, input: drawn.csv()) == first
    }
  })
}
