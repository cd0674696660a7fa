// Draws small tables, and compares all that the command prints for them with a model.
import server/scenarios { run_command }
import ../helpers { Side, Style, as_thousands }
import ../main { with_tool }
import ../models
import ../money { Cents, Unit }

type Height = Int where 1 <= it <= 4

data Gift { cents: Int, style: Style, is_padded: Bool }

// Each class's group, and how many of the other columns come before the column of groups.
data Grouping { groups: [Group; 4], column: u8 }

// The first two are one group.
table Group | cell: Str         | key: Int {
  reunion   | "Reunion classes" | 0
  shouted   | "REUNION CLASSES" | 0
  friends   | "Friends"         | 1
  decade    | "1970s"           | 2
}

data DrawnTable {
  gifts: [Gift; 9],
  height: Height,
  width: Side,
  grouping: Grouping?,
  is_from_windows: Bool,
} where height * width <= 9

const class_names: List<Text> = ["1990", "Class of '75", "Friends", "1970s"]
const fund_names: List<Text> = ["Library", "Arts, Music", "Café"]

fn DrawnTable.classes(self) -> List<Text> { copy class_names[..@height] }

fn DrawnTable.funds(self) -> List<Text> { copy fund_names[..@width] }

fn DrawnTable.entries(self) -> List<Cents> {
  @gifts[..@height * @width].map(gift => i128(gift.cents))
}

fn Gift.cell(self) -> Text {
  amount = if @cents == 0 and @style.least_places == 0 { "" } else { @style.write(@cents) }
  cell = if amount.contains(",") { "\"{amount}\"" } else { amount }
  if @is_padded { " {cell} " } else { cell }
}

fn DrawnTable.csv(self) -> Text {
  var rows: List<List<Text>> = [["Class"] + @funds().map(fund => "\"{fund}\"")]
  for row, class in @classes() {
    rows.push([class] + @gifts[row * @width..][..@width].map(gift => gift.cell()))
  }

  if @grouping is some(grouping) {
    column = Int(grouping.column) % (@width + 2)
    rows[0].insert(column, "Group")
    for class in 0..@height { rows[class + 1].insert(column, grouping.groups[class].cell) }
  }

  lines = rows.map(cells => cells.join(","))
  if @is_from_windows { "\u{feff}{lines.join("\r\n")}\r\n,,\r\n" } else { lines.join("\n") }
}

// Cells are at least two spaces apart.
fn cells_in(printed: Str) -> List<List<Text>> {
  printed.lines().map(line => {
    line.split_text("  ").map(cell => copy cell.trim()).filter(cell => not cell.is_empty())
  })
}

fn read_figure(cell: Str) -> Cents {
  number = i128.parse(cell.replace(",", "").replace(".", "")) catch _ { panic("not a figure") }
  if cell.contains(".") { number } else { number * 100 }
}

// The classes in each group, in the order that the groups first appear.
fn DrawnTable.groups(self) -> List<List<Int>> {
  classes = List.filled_by(@height, class => class)
  grouping = @grouping else return classes.map(class => [class] + List<Int>())
  classes.group_by(class => grouping.groups[class].key).values()
}

fn DrawnTable.subtotals(self) -> List<List<Int>> { @groups().filter(group => group.size > 1) }

fn DrawnTable.label(self, class: Int) -> Text {
  name = class_names[class]
  grouping = @grouping else return name
  group = grouping.groups[class].cell
  is_alone = @groups().any(classes => classes == [class])
  if is_alone and group != name { "{name} ({group})" } else { name }
}

// The cells that a printed table should have, given its figures in the model's order.
fn DrawnTable.labeled(self, figures: [Text]) -> List<List<Text>> {
  by_row = figures.chunks(@width + 1).map(row => copy row)
  var rows: List<List<Text>> = [["Class"] + @funds() + ["Total"]], next_total = @height
  for group in @groups() {
    for class in group { rows.push([@label(class)] + by_row[class]) }
    if group.size > 1 and @grouping is some(grouping) {
      rows.push(["{grouping.groups[group[0]].cell} total"] + by_row[next_total])
      next_total += 1
    }
  }

  rows + [["Total"] + by_row[next_total]]
}

// Takes only the rounded entries from the report, and works out what all the rest has to be.
fn check_report(report: Str, drawn: DrawnTable, unit: Unit) {
  parts = report.split_text("\n\n").list()
  expect parts.size == 5
  printed = cells_in(parts[1])
  entries = List.filled_by(drawn.height, class => drawn.label(class)).flat_map(label => {
    row = printed.first_where(cells => cells[0] == label) else panic("a class is missing")
    row[1..=drawn.width].map(read_figure)
  })

  rounded = models.model_figures(entries, drawn.width, drawn.subtotals())
  exact = models.model_figures(drawn.entries(), drawn.width, drawn.subtotals())
  least = models.least_distance_of_all(drawn.entries(), drawn.width, unit, drawn.subtotals())
  expect models.model_distance(exact, rounded, unit) == least

  style = Style { least_places: if unit % 100 == 0 { 0 } else { 2 } }
  expect parts[0] == "Gifts in dollars, rounded to multiples of ${style.write(unit)}"
  expect cells_in(parts[1]) == drawn.labeled(rounded.map(figure => style.write(figure)))

  moves = List.filled_by(exact.size, at => rounded[at] - exact[at])
  signed = moves.map(move => "{if move > 0 { "+" } else { "" }}{Style {}.write(move)}")
  expect parts[2] == "How far each figure moved, in dollars (rounded minus exact)"
  expect cells_in(parts[3]) == drawn.labeled(signed)

  largest = moves.map(move => move.abs()).max() else panic("there's a figure")
  (in_all, at_most) = (Style {}.write(least), Style {}.write(largest))
  expect parts[4] == "The figures moved ${in_all} in all, and the largest move was ${at_most}.\n"
}

fn places_in(cell: Str) -> Int { cell.cut('.').1?.size else 0 }

// The report in thousands is the one in dollars, but for its first title and the point in each
// rounded figure.
fn check_in_thousands(report: Str, in_dollars: Str) {
  parts = report.split_text("\n\n").list()
  dollar_parts = in_dollars.split_text("\n\n").list()
  expect parts[0] == dollar_parts[0].replace("in dollars", "in thousands of dollars")
  expect parts[2..] == dollar_parts[2..]

  var rows = cells_in(dollar_parts[1])
  figures = rows[1..].flat_map(cells => cells[1..].map(read_figure))
  places = figures.map(figure => places_in(as_thousands(figure))).max() else panic("no figures")
  for edit cells in rows[1..] {
    for edit cell in cells[1..] { cell = as_thousands(read_figure(cell), places) }
  }

  expect cells_in(parts[1]) == rows
}

test "a drawn table is followed from its CSV to the printed report, with groups and without" (
  drawn: DrawnTable,
  grouping: Grouping,
  drawn_unit: Unit,
  unit_style: Style,
) with scenarios {
  with_tool(() => {
    for table in [DrawnTable { ..drawn, grouping: none }, DrawnTable { ..drawn, grouping }] {
      option = if table.grouping is none { "" } else { " --group-by Group" }
      for unit in [drawn_unit, 250, 100_000] {
        command = "--unit {unit_style.write(unit)}{option}"
        first = run_command(command, input: table.csv())
        expect first.exit_code == 0 and first.stderr == ""
        check_report(first.stdout, table, unit)
        expect run_command(command, input: table.csv()) == first

        shorter = run_command("{command} --in-thousands", input: table.csv())
        expect shorter.exit_code == 0 and shorter.stderr == ""
        check_in_thousands(shorter.stdout, first.stdout)
      }
    }
  })
}
