// Reads the editor's CSV file, which has a row for each class and a column for each fund. It
// may also have a column that names each class's group.
import csv
import unicode
import ./grid { Grid }
import ./groups { Groups }
import ./money { Cents }
import ./names { Kind, ends_in_fund, is_name_of_totals, key_of, keys_of, mentions_totals }

part proofs/sheet

pub type Sheet {
  pub readonly corner: Text,  // the heading above the classes
  pub readonly classes: List<Text>,
  pub readonly funds: List<Text>,
  pub readonly gifts: Grid,
  pub readonly group_column: Int?,
  pub readonly group_names: List<Text>,  // each class's, if there's a column of groups
  pub readonly groups: Groups,
}
  claim @classes.size == @gifts.height, @funds.size == @gifts.width, @gifts.fits_in_a_file()
  claim @groups.outline.class_count() == @classes.size
  claim @group_names.size == if @group_column is none { 0 } else { @classes.size }
  claim if @group_column is none { @groups.are_separate() }
  claim if @group_column is not none { @groups.are_by(keys_of(@group_names)) }

pub data Problem { line: Int?, message: Text }

Problem is Shown {
  fn text(self) -> Text {
    if @line is some(line) { "line {line}: {@message}" } else { @message }
  }
}

// A row that isn't blank, with the spaces around its cells removed.
data Row { line: Int, cells: List<Text> }

// What the first row says about the rows below it.
data Headings {
  line: Int,
  column_count: Int,  // including any column of groups
  group_column: Int?,
  corner: Text,
  funds: List<Text>,
}

// What the rows below the headings hold.
data Body { classes: List<Text>, group_names: List<Text>, gifts: Grid }

// The rows of a CSV text that aren't blank, without the spaces around their cells.
spec fn rows_in(text: [u8]) -> List<List<List<u8>>> {
  csv.table_of(text, ',').map(row => row.map(trimmed)).filter(row => row.any(cell => cell.size > 0))
}

spec fn trimmed(cell: [u8]) -> List<u8> {
  if cell.size <= 1 << 48 and cell.utf8() is some(text) { unicode.trim(text).bytes } else { cell }
}

// What's between two ditto marks on different rows is read as one quoted cell. It has a line break,
// and the comma that follows the first mark or comes before the second.
spec fn runs_over_rows(cell: [u8]) -> Bool {
  (cell.has('\n') or cell.has('\r'))
    and (trimmed(cell).first() == ',' or trimmed(cell).last() == ',')
}

spec fn keeps_rows_apart(text: [u8]) -> Bool {
  every row in csv.table_of(text, ',') {
    every cell in row { not runs_over_rows(cell) }
  }
}

spec fn is_gift(cell: [u8], gift: Int) -> Bool {
  if cell.size == 0 { gift == 0 } else { money.spells(cell, gift) }
}

// The cells are a class's name and its gifts.
spec fn is_class(cells: [List<u8>], name: Str, gifts: [Cents]) -> Bool {
  cells.size == gifts.size + 1
    and cells[0] == name.bytes
    and every at, gift in gifts { is_gift(cells[at + 1], gift) }
}

spec fn could_be_gift(cell: [u8]) -> Bool {
  cell.size == 0 or (money.cents_in(cell) returns cents and -(1 << 63) <= cents < 1 << 63)
}

// The cells could be a class that goes by its year, and its gifts.
spec fn could_be_class(cells: [List<u8>]) -> Bool {
  cells.size > 0
    and (any byte in cells[0] { '0' <= byte <= '9' })
    and every at in 1..cells.size { could_be_gift(cells[at]) }
}

// The sheet has all that's in these rows, in the same places, and nothing else.
spec fn Sheet.is_from(self, rows: [List<List<u8>>]) -> Bool {
  rows.size == @classes.size + 1
    and ungrouped(rows[0], @group_column) == bytes_of([@corner] + @funds)
    and (every row, class in @classes {
      is_class(ungrouped(rows[row + 1], @group_column), class, @gifts.rows[row])
    })
    and every row, group in @group_names { has_cell(rows[row + 1], @group_column, group) }
}

// A row's cells, without the one in the column of groups.
spec fn ungrouped(cells: [List<u8>], group_column: Int?) -> [List<u8>] {
  if group_column is some(at) and 0 <= at < cells.size { cells.without(at) } else { cells }
}

spec fn has_cell(cells: [List<u8>], column: Int?, text: Str) -> Bool {
  column is some(at) and 0 <= at < cells.size and cells[at] == text.bytes
}

spec fn is_headed(cells: [List<u8>], column: Int?, heading: Str) -> Bool {
  column is some(at)
    and 0 <= at < cells.size
    and cells[at].size <= 1 << 48
    and cells[at].utf8() is some(cell)
    and key_of(cell) == key_of(heading)
}

spec fn bytes_of(cells: [Text]) -> List<List<u8>> { cells.map(cell => cell.bytes) }

fn without_spaces_around_quotes(text: Str) -> Text {
  csv.repair(text, ',', csv.Leniency { trim_around_quotes: true })
}

// Each row is checked before the next is read, so that the first mistake is the one that's
// reported.
pub fn read(text: Str, group_by: Str? = none) -> Sheet {
  spec file = csv.without_bom(without_spaces_around_quotes(text), true)
  spec file_rows = rows_in(file)
  claim never panics
  claim terminates
  claim if succeeds { result.is_from(file_rows) }

  // Classes are grouped only if that's asked for, and then by the names under that heading.
  claim if succeeds { (result.group_column is none) == (group_by is none) }
  claim if succeeds and group_by is some(heading) {
    is_headed(file_rows[0], result.group_column, heading)
      and identical(result.groups, Groups.by(keys_of(result.group_names)))
  }

  // No row is lost between two ditto marks, in any column.
  claim if succeeds { keeps_rows_apart(file) }

  // No class's gifts are taken for the names of the funds.
  claim if succeeds { not could_be_class(bytes_of([result.corner] + result.funds)) }

  // Nor are the names of the funds taken for a class's gifts, if the headings are repeated.
  claim if succeeds {
    every class in result.classes { key_of(class) != key_of(result.corner) }
  }

  // Nothing that's called a total is counted as gifts, but for a fund such as "Total Wellness
  // Fund".
  claim if succeeds {
    (every class in result.classes { not mentions_totals(class) })
      and (every group in result.group_names { not mentions_totals(group) })
      and every fund in result.funds { not mentions_totals(fund) or ends_in_fund(fund) }
  }

  strict = without_spaces_around_quotes(text)
  var reader = csv.reader(strict, ',')
  headings = read_headings(edit reader, group_by)
  Body { classes, group_names, gifts } = read_body(edit reader, headings)
  Headings { corner, funds, group_column, .. } = take headings
  groups = if group_column is none {
    Groups.separate(classes.size)
  } else {
    Groups.by(keys_of(group_names))
  }

  Sheet { corner, classes, funds, gifts, group_column, group_names, groups }
}

fn read_headings(edit reader: csv.Reader, group_by: Str?) -> Headings {
  proved require is_plain(reader)
  claim if succeeds and keeps_rows_apart(reader.remaining()) {
    keeps_rows_apart((old reader).remaining())
  }

  var row = next_row(edit reader) else fail Problem { line: none, message: "the table is empty" }
  column_count = row.cells.size
  var group_column: Int? = none
  if group_by is some(heading) {
    column = row.column_headed(heading)
    row.cells.remove(column)
    group_column = column
  }

  if row.cells.size < 2 {
    fail row.problem("expected a heading and then the funds, with commas between")
  }

  if row.looks_like_a_class() { fail row.problem("the first row has to name the funds") }
  funds = row.cells[1..]
  row.check_funds(funds)
  Headings { line: row.line, column_count, group_column, corner: row.cells[0], funds }
}

fn read_body(edit reader: csv.Reader, headings: Headings) -> Body {
  proved require is_plain(reader)
  claim if succeeds { keeps_rows_apart((old reader).remaining()) }

  spec rows = rows_in(reader.remaining())
  (funds, group_column) = (headings.funds, headings.group_column)
  corner_key = key_of(headings.corner)
  var classes = List<Text>(), group_names = List<Text>(), amounts = List<List<Cents>>()
  var class_keys = Set<Text>()
  loop {
    invariant amounts.size == classes.size, is_plain(reader)
    invariant classes.size <= rows.size, rows_in(reader.remaining()) == rows[classes.size..]
    invariant if keeps_rows_apart(reader.remaining()) { keeps_rows_apart((old reader).remaining()) }

    // Each class so far is the one on its own row of the file.
    invariant every at, class in classes {
      is_class(ungrouped(rows[at], group_column), class, amounts[at])
    }

    // So is each group's name.
    invariant every at, group in group_names { has_cell(rows[at], group_column, group) }
    invariant group_names.size == if group_column is none { 0 } else { classes.size }
    invariant every gifts in amounts {
      gifts.size == funds.size and every gift in gifts { -(1 << 63) <= gift <= 1 << 63 }
    }

    invariant classes.size * (funds.size + 1) + unread(reader) <= unread(old reader)

    var row = next_row(edit reader) else break
    if group_column is some(column) {
      group_names.push(row.remove_group(column, headings.column_count))
    }

    row.check_class(corner_key, edit class_keys)
    classes.push(row.cells[0])
    amounts.push(row.amounts(funds))
  }

  if classes.is_empty() {
    fail Problem { line: headings.line, message: "there are no classes below the funds" }
  }

  gifts = Grid.of(funds.size, amounts) else panic("each row has an amount for each fund")
  Body { classes, group_names, gifts }
}

fn next_row(edit reader: csv.Reader) -> Row? {
  proved require is_plain(reader)
  claim is_plain(reader)
  claim if succeeds and result is none { rows_in((old reader).remaining()).size == 0 }
  claim if succeeds and result is some(row) {
    rows_in((old reader).remaining()) == [bytes_of(row.cells)] + rows_in(reader.remaining())
  }

  claim if succeeds and result is some(row) {
    row.cells.size > 0 and row.cells.size + unread(reader) <= unread(old reader)
  }

  claim if succeeds { unread(reader) <= unread(old reader) }
  claim if succeeds and keeps_rows_apart(reader.remaining()) {
    keeps_rows_apart((old reader).remaining())
  }

  loop {
    invariant unread(reader) <= unread(old reader), is_plain(reader)
    invariant rows_in(reader.remaining()) == rows_in((old reader).remaining())
    invariant if keeps_rows_apart(reader.remaining()) { keeps_rows_apart((old reader).remaining()) }

    spec records = csv.table_of(reader.remaining(), ',')
    has_row = reader.next() catch e {
      fail Problem { line: e.line, message: e.kind.message().text() }
    }

    if not has_row { return none }
    if reader.row.any(cell => is_between_dittos(cell)) {
      message = "a quote runs over several rows, so write out any ditto marks"
      fail Problem { line: reader.line, message }
    }

    proof each_cell_has_a_byte(reader.row, reader.row.size)
    cells = reader.row.map(cell => copy unicode.trim(cell))
    prove records == [records[0]] + csv.table_of(reader.remaining(), ',')
    prove records[0].size == cells.size
    prove every at in 0..cells.size { trimmed(records[0][at]) == cells[at].bytes }
    prove records[0].map(trimmed) == bytes_of(cells)
    prove every at in 0..cells.size { not runs_over_rows(records[0][at]) }
    if cells.any(cell => not cell.is_empty()) { return Row { line: reader.line, cells } }
  }
}

// This needs the cell before it's trimmed, since in the first or last column, the line break may be
// right beside a mark. Only a quoted cell can have a line break.
fn is_between_dittos(cell: Str) -> Bool {
  claim result == runs_over_rows(cell)

  if not (cell.has('\n') or cell.has('\r')) { return false }
  text = unicode.trim(cell)
  text.starts_with(",") or text.ends_with(",")
}

fn Row.problem(self, message: Str) -> Problem { Problem { line: @line, message } }

fn Row.repeated(self, kind: Kind, name: Str) -> Problem {
  @problem("the {kind.name} \"{name}\" appears twice")
}

fn Row.column_headed(self, heading: Str) -> Int {
  claim if succeeds { is_headed(bytes_of(@cells), result, heading) }

  key = key_of(heading)
  keys = keys_of(@cells)
  column = keys.find(key) else fail @problem("no column is headed \"{heading}\"")
  if keys[column + 1..].has(key) {
    fail @problem("more than one column is headed \"{heading}\"")
  }

  column
}

// Amounts alone don't show that the row of funds is missing, since funds may go by their account
// numbers. But a class usually has a year in its name, and the heading above the classes doesn't.
fn Row.looks_like_a_class(self) -> Bool {
  proved require @cells.size > 0
  claim result == could_be_class(bytes_of(@cells))

  for cell in @cells[1..] {
    _ = read_gift(cell) catch _ { return false }
  }

  @cells[0].bytes.any(byte => byte.is_digit())
}

fn Row.check_funds(self, funds: [Text]) {
  claim if succeeds {
    every fund in funds { not mentions_totals(fund) or ends_in_fund(fund) }
  }

  var seen = Set<Text>()
  for fund in funds {
    if not seen.add(@checked_key(:fund, fund)) { fail @repeated(:fund, fund) }
  }
}

// Takes the group's name out of the row. Fails unless there's one, and another cell for the class.
fn Row.remove_group(edit self, column: Int, column_count: Int) -> Text {
  claim if succeeds {
    has_cell(bytes_of(old @cells), column, result) and @cells.size > 0
  }

  claim if succeeds { bytes_of(@cells) == ungrouped(bytes_of(old @cells), column) }
  claim if succeeds { not mentions_totals(result) }

  if @cells.get(column) is some(name) {
    _ = @checked_key(:group, name)
    if @cells.size > 1 { return @cells.remove(column) }
  }

  fail @problem("expected {column_count} cells, but found {@cells.size}")
}

// A class can't have the name of the heading above it, or of a class that's been seen.
fn Row.check_class(self, corner_key: Str, edit seen: Set<Text>) {
  proved require @cells.size > 0
  claim if succeeds {
    not mentions_totals(@cells[0]) and key_of(@cells[0]) != corner_key
  }

  key = @checked_key(:class, @cells[0])
  if key == corner_key { fail @problem("the row of headings appears again") }
  if not seen.add(key) { fail @repeated(:class, @cells[0]) }
}

fn Row.checked_key(self, kind: Kind, name: Str) -> Text {
  claim if succeeds and mentions_totals(name) { kind == :fund and ends_in_fund(name) }

  key = key_of(name)
  if key.is_empty() { fail @problem("a {kind.name} has no name") }
  if is_name_of_totals(kind, key) {
    fail @problem("leave out \"{name}\", since the totals are worked out for you")
  }

  key
}

fn Row.amounts(self, funds: [Text]) -> List<Cents> {
  proved require @cells.size > 0
  claim if succeeds { is_class(bytes_of(@cells), @cells[0], result) }
  claim if succeeds { result.size == funds.size and @cells.size == funds.size + 1 }
  claim if succeeds {
    every gift in result { -(1 << 63) <= gift <= 1 << 63 }
  }

  cells = @cells[1..]
  if cells.size != funds.size {
    hint = if cells.size > funds.size { " (an amount with a comma needs quotes)" } else { "" }
    fail @problem(
      "expected {funds.size.with_noun("amount", "amounts")}, but found {cells.size}{hint}"
    )
  }

  List.filled_by(cells.size, at => {
    i128(read_gift(cells[at]) catch e {
      fail @problem("\"{cells[at]}\" under {funds[at]} {e.reason}")
    })
  })
}

fn read_gift(cell: Str) -> Int {
  if cell.is_empty() { 0 } else { money.read(cell) }
}
