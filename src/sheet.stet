// Reads the editor's CSV file, which has a row for each class and a column for each fund. It
// may also have a column that names each class's group.
import csv
import unicode
import ./grid { Grid }
import ./groups { Groups }
import ./money { Cents }
import ./names { Kind, ends_in_fund, is_name_of_totals, key_of, keys_of, mentions_totals }

part proofs/sheet

pub type Sheet {
  pub readonly corner: Text,  // the heading above the classes
  pub readonly classes: List<Text>,
  pub readonly funds: List<Text>,
  pub readonly gifts: Grid,
  pub readonly group_column: Int?,
  pub readonly group_names: List<Text>,  // each class's, if there's a column of groups
  pub readonly groups: Groups,
}
  claim @classes.size == @gifts.height, @funds.size == @gifts.width, @gifts.fits_in_a_file()
  claim @groups.outline.class_count() == @classes.size
  claim @group_names.size == if @group_column is none { 0 } else { @classes.size }
  claim if @group_column is none { @groups.are_separate() }
  claim if @group_column is not none { @groups.are_by(keys_of(@group_names)) }

pub data Problem { line: Int?, message: Text }

Problem is Shown {
  fn text(self) -> Text {
    if @line is some(line) { "line {line}: {@message}" } else { @message }
  }
}

// A row that isn't blank, with the spaces around its cells removed.
data Row { line: Int, cells: List<Text> } where cells.size > 0

// The rows of a CSV text that aren't blank, without the spaces around their cells.
spec fn rows_in(text: [u8]) -> List<List<List<u8>>> {
  csv.table_of(text, ',').map(row => row.map(trimmed)).filter(row => row.any(cell => cell.size > 0))
}

spec fn trimmed(cell: [u8]) -> List<u8> {
  if cell.size <= 1 << 48 and cell.utf8() is some(text) { unicode.trim(text).bytes } else { cell }
}

// What's between two ditto marks on different rows is read as one quoted cell. It has a line break,
// and the comma that follows the first mark or comes before the second.
spec fn runs_over_rows(cell: [u8]) -> Bool {
  (cell.has('\n') or cell.has('\r'))
    and (trimmed(cell).first() == ',' or trimmed(cell).last() == ',')
}

spec fn keeps_rows_apart(text: [u8]) -> Bool {
  every row in csv.table_of(text, ',') {
    every cell in row { not runs_over_rows(cell) }
  }
}

spec fn is_gift(cell: [u8], gift: Int) -> Bool {
  if cell.size == 0 { gift == 0 } else { money.spells(cell, gift) }
}

// The cells are a class's name and its gifts.
spec fn is_class(cells: [List<u8>], name: Str, gifts: [Cents]) -> Bool {
  cells.size == gifts.size + 1
    and cells[0] == name.bytes
    and every at, gift in gifts { is_gift(cells[at + 1], gift) }
}

spec fn could_be_gift(cell: [u8]) -> Bool {
  cell.size == 0 or (money.cents_in(cell) returns cents and -(1 << 63) <= cents < 1 << 63)
}

// The cells could be a class that goes by its year, and its gifts.
spec fn could_be_class(cells: [List<u8>]) -> Bool {
  cells.size > 0
    and (any byte in cells[0] { '0' <= byte <= '9' })
    and every at in 1..cells.size { could_be_gift(cells[at]) }
}

// The sheet has all that's in these rows, in the same places, and nothing else.
spec fn Sheet.is_from(self, rows: [List<List<u8>>]) -> Bool {
  rows.size == @classes.size + 1
    and ungrouped(rows[0], @group_column) == bytes_of([@corner] + @funds)
    and (every row, class in @classes {
      is_class(ungrouped(rows[row + 1], @group_column), class, @gifts.rows[row])
    })
    and every row, group in @group_names { has_cell(rows[row + 1], @group_column, group) }
}

// A row's cells, without the one in the column of groups.
spec fn ungrouped(cells: [List<u8>], group_column: Int?) -> [List<u8>] {
  if group_column is some(at) and 0 <= at < cells.size { cells.without(at) } else { cells }
}

spec fn has_cell(cells: [List<u8>], column: Int?, text: Str) -> Bool {
  column is some(at) and 0 <= at < cells.size and cells[at] == text.bytes
}

spec fn is_headed(cells: [List<u8>], column: Int?, heading: Str) -> Bool {
  column is some(at)
    and 0 <= at < cells.size
    and cells[at].size <= 1 << 48
    and cells[at].utf8() is some(cell)
    and key_of(cell) == key_of(heading)
}

spec fn bytes_of(cells: [Text]) -> List<List<u8>> { cells.map(cell => cell.bytes) }

fn without_spaces_around_quotes(text: Str) -> Text {
  csv.repair(text, ',', csv.Leniency { trim_around_quotes: true })
}

// Each row is checked before the next is read, so that the first mistake is the one that's
// reported.
pub fn read(text: Str, group_by: Str? = none) -> Sheet {
  spec file = csv.without_bom(without_spaces_around_quotes(text), true)
  spec file_rows = rows_in(file)
  claim never panics
  claim terminates
  claim if succeeds { result.is_from(file_rows) }

  // Classes are grouped only if that's asked for, and then by the names under that heading.
  claim if succeeds { (result.group_column is none) == (group_by is none) }
  claim if succeeds and group_by is some(heading) {
    is_headed(file_rows[0], result.group_column, heading)
      and result.groups.are_by(keys_of(result.group_names))
      and identical(result.groups, Groups.by(keys_of(result.group_names)))
  }

  // No row is lost between two ditto marks, in any column.
  claim if succeeds { keeps_rows_apart(file) }

  // No class's gifts are taken for the names of the funds.
  claim if succeeds { not could_be_class(bytes_of([result.corner] + result.funds)) }

  // Nor are the names of the funds taken for a class's gifts, if the headings are repeated.
  claim if succeeds {
    every class in result.classes { key_of(class) != key_of(result.corner) }
  }

  // Nothing that's called a total is counted as gifts, but for a fund such as "Total Wellness
  // Fund".
  claim if succeeds {
    (every class in result.classes { not mentions_totals(class) })
      and (every group in result.group_names { not mentions_totals(group) })
      and every fund in result.funds { not mentions_totals(fund) or ends_in_fund(fund) }
  }

  strict = without_spaces_around_quotes(text)
  spec rows = rows_in(csv.without_bom(strict, true))
  var reader = csv.reader(strict, ',')
  first_row = next_row(edit reader) else fail Problem { line: none, message: "the table is empty" }
  column_count = first_row.cells.size
  group_column: Int? = if group_by is some(heading) {
    first_row.column_headed(heading)
  } else {
    none
  }

  if column_count < if group_column is none { 2 } else { 3 } {
    fail first_row.problem("expected a heading and then the funds, with commas between")
  }

  header = first_row.without(group_column)
  funds = header.cells[1..]
  if header.looks_like_a_class() { fail header.problem("the first row has to name the funds") }

  var fund_keys = Set<Text>()
  for at, fund in funds {
    invariant every earlier in 0..at {
      not mentions_totals(funds[earlier]) or ends_in_fund(funds[earlier])
    }

    header.check_name(:fund, fund, edit fund_keys)
  }

  corner_key = key_of(header.cells[0])
  var class_keys = Set<Text>(), classes = List<Text>(), amounts = List<List<Cents>>()
  var group_names = List<Text>()
  while next_row(edit reader) is some(whole_row) {
    invariant amounts.size == classes.size, is_plain(reader)
    invariant classes.size < rows.size, rows_in(reader.remaining()) == rows[classes.size + 1..]
    invariant if keeps_rows_apart(reader.remaining()) {
      keeps_rows_apart(csv.without_bom(strict, true))
    }

    // Each class so far is the one on its own row of the file.
    invariant every at, class in classes {
      is_class(ungrouped(rows[at + 1], group_column), class, amounts[at])
    }

    // So is each group's name.
    invariant every at, group in group_names { has_cell(rows[at + 1], group_column, group) }
    invariant group_names.size == if group_column is none { 0 } else { classes.size }
    invariant every gifts in amounts {
      gifts.size == funds.size and every gift in gifts { -(1 << 63) <= gift <= 1 << 63 }
    }

    invariant (classes.size + 1) * (funds.size + 1) + unread(reader) <= strict.size + 1

    if group_column is some(column) { group_names.push(whole_row.group_name(column, column_count)) }
    row = whole_row.without(group_column)
    row.check_name(:class, row.cells[0], edit class_keys)
    if key_of(row.cells[0]) == corner_key { fail row.problem("the row of headings appears again") }
    classes.push(row.cells[0])
    amounts.push(row.amounts(funds))
  }

  if classes.is_empty() { fail header.problem("there are no classes below the funds") }
  gifts = Grid.of(funds.size, amounts) else panic("each row has an amount for each fund")
  groups = if group_column is none {
    Groups.separate(classes.size)
  } else {
    Groups.by(keys_of(group_names))
  }

  Sheet { corner: header.cells[0], classes, funds, gifts, group_column, group_names, groups }
}

fn next_row(edit reader: csv.Reader) -> Row? {
  proved require is_plain(reader)
  claim is_plain(reader)
  claim if succeeds and result is none { rows_in((old reader).remaining()).size == 0 }
  claim if succeeds and result is some(row) {
    rows_in((old reader).remaining()) == [bytes_of(row.cells)] + rows_in(reader.remaining())
  }

  claim if succeeds and result is some(row) {
    row.cells.size + unread(reader) <= unread(old reader)
  }

  claim if succeeds { unread(reader) <= unread(old reader) }
  claim if succeeds and keeps_rows_apart(reader.remaining()) {
    keeps_rows_apart((old reader).remaining())
  }

  loop {
    invariant unread(reader) <= unread(old reader), is_plain(reader)
    invariant rows_in(reader.remaining()) == rows_in((old reader).remaining())
    invariant if keeps_rows_apart(reader.remaining()) { keeps_rows_apart((old reader).remaining()) }

    spec records = csv.table_of(reader.remaining(), ',')
    has_row = reader.next() catch e {
      fail Problem { line: e.line, message: e.kind.message().text() }
    }

    if not has_row { return none }
    if reader.row.any(cell => is_between_dittos(cell)) {
      message = "a quote runs over several rows, so write out any ditto marks"
      fail Problem { line: reader.line, message }
    }

    proof each_cell_has_a_byte(reader.row, reader.row.size)
    cells = reader.row.map(cell => copy unicode.trim(cell))
    prove records == [records[0]] + csv.table_of(reader.remaining(), ',')
    prove records[0].size == cells.size
    prove every at in 0..cells.size { trimmed(records[0][at]) == cells[at].bytes }
    prove records[0].map(trimmed) == bytes_of(cells)
    prove every at in 0..cells.size { not runs_over_rows(records[0][at]) }
    if cells.any(cell => not cell.is_empty()) { return Row { line: reader.line, cells } }
  }
}

// This needs the cell before it's trimmed, since in the first or last column, the line break may be
// right beside a mark. Only a quoted cell can have a line break.
fn is_between_dittos(cell: Str) -> Bool {
  claim result == runs_over_rows(cell)

  if not (cell.has('\n') or cell.has('\r')) { return false }
  text = unicode.trim(cell)
  text.starts_with(",") or text.ends_with(",")
}

fn Row.problem(self, message: Str) -> Problem { Problem { line: @line, message } }

fn Row.column_headed(self, heading: Str) -> Int {
  claim if succeeds { is_headed(bytes_of(@cells), result, heading) }

  key = key_of(heading)
  keys = keys_of(@cells)
  column = keys.find(key) else fail @problem("no column is headed \"{heading}\"")
  if keys[column + 1..].has(key) {
    fail @problem("more than one column is headed \"{heading}\"")
  }

  column
}

// Fails unless the row has a group, and another cell for its class.
fn Row.group_name(self, column: Int, column_count: Int) -> Text {
  claim if succeeds {
    0 <= column < @cells.size and result == @cells[column] and @cells.size > 1
  }

  claim if succeeds { not mentions_totals(result) }

  if @cells.get(column) is some(name) {
    _ = @checked_key(:group, name)
    if @cells.size > 1 { return name }
  }

  fail @problem("expected {column_count} cells, but found {@cells.size}")
}

fn Row.without(take self, column: Int?) -> Row {
  proved require if column is some(at) { 0 <= at < @cells.size and @cells.size > 1 }
  claim bytes_of(result.cells) == ungrouped(bytes_of((old self).cells), column)

  var cells = take @cells
  if column is some(at) { cells.remove(at) }
  Row { line: @line, cells }
}

// Amounts alone don't show that the row of funds is missing, since funds may go by their account
// numbers. But a class usually has a year in its name, and the heading above the classes doesn't.
fn Row.looks_like_a_class(self) -> Bool {
  claim result == could_be_class(bytes_of(@cells))

  for cell in @cells[1..] {
    _ = read_gift(cell) catch _ { return false }
  }

  @cells[0].bytes.any(byte => byte.is_digit())
}

fn Row.check_name(self, kind: Kind, name: Str, edit seen: Set<Text>) {
  claim if succeeds and mentions_totals(name) { kind == :fund and ends_in_fund(name) }

  if not seen.add(@checked_key(kind, name)) {
    fail @problem("the {kind.name} \"{name}\" appears twice")
  }
}

fn Row.checked_key(self, kind: Kind, name: Str) -> Text {
  claim if succeeds and mentions_totals(name) { kind == :fund and ends_in_fund(name) }

  key = key_of(name)
  if key.is_empty() { fail @problem("a {kind.name} has no name") }
  if is_name_of_totals(kind, key) {
    fail @problem("leave out \"{name}\", since the totals are worked out for you")
  }

  key
}

fn Row.amounts(self, funds: [Text]) -> List<Cents> {
  claim if succeeds { is_class(bytes_of(@cells), @cells[0], result) }
  claim if succeeds { result.size == funds.size and @cells.size == funds.size + 1 }
  claim if succeeds {
    every gift in result { -(1 << 63) <= gift <= 1 << 63 }
  }

  cells = @cells[1..]
  if cells.size != funds.size {
    hint = if cells.size > funds.size { " (an amount with a comma needs quotes)" } else { "" }
    fail @problem(
      "expected {funds.size.with_noun("amount", "amounts")}, but found {cells.size}{hint}"
    )
  }

  List.filled_by(cells.size, at => {
    i128(read_gift(cells[at]) catch e {
      fail @problem("\"{cells[at]}\" under {funds[at]} {e.reason}")
    })
  })
}

fn read_gift(cell: Str) -> Int {
  if cell.is_empty() { 0 } else { money.read(cell) }
}
