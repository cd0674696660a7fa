// Reads the editor's CSV file, which has a row for each class and a column for each fund.
import csv
import unicode
import ./grid { Grid }
import ./money { Cents }

part proofs/sheet

pub type Sheet {
  pub readonly corner: Text,  // the heading above the classes
  pub readonly classes: List<Text>,
  pub readonly funds: List<Text>,
  pub readonly gifts: Grid,
}
  claim @classes.size == @gifts.height, @funds.size == @gifts.width, @gifts.fits_in_a_file()

pub data Problem { line: Int?, message: Text }

Problem is Shown {
  fn text(self) -> Text {
    if @line is some(line) { "line {line}: {@message}" } else { @message }
  }
}

// A row or column of totals would be counted as more gifts, so these names are refused.
const names_of_totals: List<Text> = [
  "total", "totals", "grand total", "class total", "fund total", "total gifts", "subtotal", "sum",
  "all classes", "all funds",
]

// A row that isn't blank, with the spaces around its cells removed.
data Row { line: Int, cells: List<Text> } where cells.size > 0

// Each row is checked before the next is read, so that the first mistake is the one that's
// reported.
pub fn read(text: Str) -> Sheet {
  strict = csv.repair(text, ',', csv.Leniency { trim_around_quotes: true })
  var reader = csv.reader(strict, ',')
  header = next_row(edit reader) else fail Problem { line: none, message: "the table is empty" }
  funds = header.cells[1..]
  if funds.is_empty() {
    fail header.problem("expected a heading and then the funds, with commas between")
  }

  var fund_keys = Set<Text>()
  for fund in funds { header.check_name("fund", fund, edit fund_keys) }

  var class_keys = Set<Text>(), classes = List<Text>(), amounts = List<List<Cents>>()
  while next_row(edit reader) is some(row) {
    invariant amounts.size == classes.size
    invariant every gifts in amounts {
      gifts.size == funds.size and every gift in gifts { -(1 << 63) <= gift <= 1 << 63 }
    }

    invariant (classes.size + 1) * (funds.size + 1) + unread(reader) <= strict.size + 1

    row.check_name("class", row.cells[0], edit class_keys)
    classes.push(row.cells[0])
    amounts.push(row.amounts(funds))
  }

  if classes.is_empty() { fail header.problem("there are no classes below the funds") }
  gifts = Grid.of(funds.size, amounts) else panic("each row has an amount for each fund")
  Sheet { corner: header.cells[0], classes, funds, gifts }
}

fn next_row(edit reader: csv.Reader) -> Row? {
  claim if succeeds and result is some(row) {
    row.cells.size + unread(reader) <= unread(old reader)
  }

  claim if succeeds { unread(reader) <= unread(old reader) }

  loop {
    invariant unread(reader) <= unread(old reader)

    has_row = reader.next() catch e {
      fail Problem { line: e.line, message: e.kind.message().text() }
    }

    if not has_row { return none }
    proof each_cell_has_a_byte(reader.row, reader.row.size)
    cells = reader.row.map(cell => copy unicode.trim(cell))
    if cells.any(cell => not cell.is_empty()) { return Row { line: reader.line, cells } }
  }
}

fn Row.problem(self, message: Str) -> Problem { Problem { line: @line, message } }

fn Row.check_name(self, kind: Str, name: Str, edit seen: Set<Text>) {
  key = unicode.name_key(name)
  if key.is_empty() { fail @problem("a {kind} has no name") }
  if names_of_totals.has(key.trim_suffix(":")) {
    fail @problem("leave out \"{name}\", since the totals are worked out for you")
  }

  if not seen.add(key) { fail @problem("the {kind} \"{name}\" appears twice") }
}

fn Row.amounts(self, funds: [Text]) -> List<Cents> {
  claim if succeeds { result.size == funds.size and @cells.size == funds.size + 1 }
  claim if succeeds {
    every gift in result { -(1 << 63) <= gift <= 1 << 63 }
  }

  cells = @cells[1..]
  if cells.size != funds.size {
    hint = if cells.size > funds.size { " (an amount with a comma needs quotes)" } else { "" }
    fail @problem(
      "expected {funds.size.with_noun("amount", "amounts")}, but found {cells.size}{hint}"
    )
  }

  List.filled_by(cells.size, at => {
    if cells[at].is_empty() { return 0 }
    i128(money.read(cells[at]) catch e {
      fail @problem("\"{cells[at]}\" under {funds[at]} {e.reason}")
    })
  })
}
