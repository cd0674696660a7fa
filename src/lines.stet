// The sums that a table has to keep, seen as a network.
//
// Each sum is called a line, and each figure is a flow from one line to another. A class's figure
// flows from its row to its group's part of its column. The subtotal flows from there to the whole
// column, as do the figures of the Total row, and of a class that no subtotal counts. With the last
// row and column negated, a line adds up when as much flows out of it as flows in.
//
// A row of subtotals isn't a line, since it adds up whenever its classes and its columns do.
//
// The classes' rows are numbered first, then the Total row, then each group's parts of the columns,
// and the whole columns last. So a figure always flows to a line with a higher number.
import ./grid { Grid }
import ./money { Cents }
import ./outline { Outline }

pub type Lines { pub readonly outline: Outline, pub readonly width: Size }
  claim @width > 0

pub data Flow { to: Int, amount: Cents }

pub fn Lines.new(take outline: Outline, width: Size) -> Lines {
  proved require width > 0

  Lines { outline, width }
}

pub fn Lines.height(self) -> Int { @outline.total_row() + 1 }

pub fn Lines.count(self) -> Int { @down_to(@outline.subtotal_count, @width) }

// The line that runs down a column to a subtotal. The Total row counts as the last subtotal.
fn Lines.down_to(self, subtotal: Int, column: Int) -> Int {
  @outline.class_count() + 1 + subtotal * @width + column
}

// The line that a figure flows out of.
pub fn Lines.source(self, row: Int, column: Int) -> Int {
  classes = @outline.class_count()
  if row < classes { return row }
  if row == @outline.total_row() { classes } else { @down_to(row - classes, column) }
}

// The line that a figure flows into.
pub fn Lines.target(self, row: Int, column: Int) -> Int {
  subtotal = if row < @outline.class_count() { @outline.subtotal_of[row] } else { none }
  @down_to(subtotal else @outline.subtotal_count, column)
}

// The row and column of the figure that flows from one line to another, if any does.
pub fn Lines.figure(self, from: Int, to: Int) -> (Int, Int)? {
  row = @row_of(from)
  column = to - @target(row, 0)
  if 0 <= column < @width and @source(row, column) == from { (row, column) } else { none }
}

// The row that a line is, or else the row of the total that it runs down to.
fn Lines.row_of(self, line: Int) -> Int {
  classes = @outline.class_count()
  if line < classes { return line }
  if line == classes { @outline.total_row() } else { classes + (line - @down_to(0, 0)) / @width }
}

// For each line, the flows that leave it. A negative figure flows backward, and a zero doesn't
// flow.
pub fn Lines.outflows(self, flows: Grid) -> List<List<Flow>> {
  var outflows = List.filled(@count(), List<Flow>())
  for row in 0..@height() {
    for column in 0..@width {
      (source, target) = (@source(row, column), @target(row, column))
      amount = flows.rows[row][column]
      if amount > 0 { outflows[source].push(Flow { to: target, amount }) }
      if amount < 0 { outflows[target].push(Flow { to: source, amount: -amount }) }
    }
  }

  outflows
}

// For each line, how much more flows out of it than into it.
pub fn Lines.surpluses(self, flows: Grid) -> List<Cents> {
  var surpluses = List.filled<Cents>(@count(), 0)
  for row in 0..@height() {
    for column in 0..@width {
      surpluses[@source(row, column)] += flows.rows[row][column]
      surpluses[@target(row, column)] -= flows.rows[row][column]
    }
  }

  surpluses
}
