// The sums that a table has to keep, seen as a network.
//
// Each sum is called a line, and each figure is a flow from one line to another. A class's figure
// flows from its row to its group's part of its column. The subtotal flows from there to the whole
// column, as do the figures of the Total row, and of a class that no subtotal counts. With the last
// row and column negated, a line adds up when as much flows out of it as flows in.
//
// A row of subtotals isn't a line, since it adds up whenever its classes and its columns do.
//
// The classes' rows are numbered first, then the Total row, then each group's parts of the columns,
// and the whole columns last. So a figure always flows to a line with a higher number.
import ./grid { Grid }
import ./money { Cents }
import ./outline { Outline }
import ./proofs/sums

part proofs/lines, proofs/network

pub type Lines { pub readonly outline: Outline, pub readonly width: Size }
  claim @width > 0, (@outline.total_row() + 1) * @width <= 1 << 50

pub data Flow { to: Int, amount: Cents }

pub fn Lines.new(take outline: Outline, width: Size) -> Lines {
  proved require width > 0, (outline.total_row() + 1) * width <= 1 << 50

  Lines { outline, width }
}

pub fn Lines.height(self) -> Int { @outline.total_row() + 1 }

pub fn Lines.count(self) -> Int {
  claim never panics
  claim result > @outline.class_count() + 1

  @down_to(@outline.subtotal_count, @width)
}

pub spec fn Lines.has(self, row: Int, column: Int) -> Bool {
  0 <= row < @height() and 0 <= column < @width
}

pub spec fn Lines.fit(self, flows: Grid) -> Bool {
  flows.height == @height() and flows.width == @width
}

spec fn Lines.line_down(self, subtotal: Int, column: Int) -> Int {
  @outline.class_count() + 1 + subtotal * @width + column
}

// The subtotal that a row's figures flow toward.
spec fn Lines.counter_of(self, row: Int) -> Int {
  if @outline.subtotal_of.get(row) is some(item) and item is some(subtotal) {
    subtotal
  } else {
    @outline.subtotal_count
  }
}

pub spec fn Lines.source_of(self, row: Int, column: Int) -> Int {
  opaque
  classes = @outline.class_count()
  if row < classes { return row }
  if row == @outline.total_row() { classes } else { @line_down(row - classes, column) }
}

pub spec fn Lines.target_of(self, row: Int, column: Int) -> Int {
  opaque
  @line_down(@counter_of(row), column)
}

pub spec fn Lines.row_at(self, source: Int) -> Int {
  opaque
  classes = @outline.class_count()
  if source < classes { return source }
  if source == classes { @outline.total_row() } else { classes + (source - classes - 1) / @width }
}

pub spec fn Lines.column_at(self, target: Int) -> Int {
  opaque
  (target - @outline.class_count() - 1) % @width
}

// Some figure has these lines as its source and its target.
pub spec fn Lines.joins(self, source: Int, target: Int) -> Bool {
  (row, column) = (@row_at(source), @column_at(target))
  @has(row, column) and @source_of(row, column) == source and @target_of(row, column) == target
}

// The flow from one line to another, which is 0 if they don't share a figure.
pub spec fn Lines.flow(self, flows: Grid, from: Int, to: Int) -> Int {
  opaque
  if @joins(from, to) { return flows.at(@row_at(from), @column_at(to)) }
  if @joins(to, from) { -flows.at(@row_at(to), @column_at(from)) } else { 0 }
}

// What a figure of this amount adds to a line's surplus.
pub spec fn Lines.share(self, line: Int, row: Int, column: Int, amount: Int) -> Int {
  (if line == @source_of(row, column) { amount } else { 0 })
    - if line == @target_of(row, column) { amount } else { 0 }
}

// What the first `count` figures of a row add to it.
pub spec fn Lines.surplus_across(self, flows: Grid, line: Int, row: Int, count: Int) -> Int {
  range_list(0, count).sum(column => @share(line, row, column, flows.at(row, column)))
}

// How much more flows out of a line than into it.
pub spec fn Lines.surplus(self, flows: Grid, line: Int) -> Int {
  opaque
  range_list(0, @height()).sum(row => @surplus_across(flows, line, row, @width))
}

pub spec fn Lines.add_up(self, flows: Grid) -> Bool {
  @fit(flows) and every line in 0..@count() { @surplus(flows, line) == 0 }
}

pub spec fn Lines.are_surpluses(self, surpluses: [Cents], flows: Grid) -> Bool {
  surpluses.size == @count()
    and every line in 0..surpluses.size { surpluses[line] == @surplus(flows, line) }
}

// Each line's list has every flow that leaves it, and nothing else.
pub spec fn Lines.are_outflows(self, outflows: [List<Flow>], flows: Grid) -> Bool {
  @are_some_outflows(outflows, flows) and every from in 0..outflows.size {
    every to in 0..outflows.size {
      if @flow(flows, from, to) > 0 { leads_to(outflows[from], to) }
    }
  }
}

pub spec fn Lines.are_some_outflows(self, outflows: [List<Flow>], flows: Grid) -> Bool {
  outflows.size == @count() and every from in 0..outflows.size {
    every flow in outflows[from] {
      0 <= flow.to < outflows.size
        and flow.amount > 0
        and flow.amount == @flow(flows, from, flow.to)
    }
  }
}

pub spec fn leads_to(outflows: [Flow], line: Int) -> Bool {
  any flow in outflows { flow.to == line }
}

// The line that runs down a column to a subtotal. The Total row counts as the last subtotal.
fn Lines.down_to(self, subtotal: Int, column: Int) -> Int {
  proved require 0 <= subtotal <= @outline.subtotal_count, 0 <= column <= @width
  claim never panics

  @outline.class_count() + 1 + subtotal * @width + column
}

// The line that a figure flows out of.
pub fn Lines.source(self, row: Int, column: Int) -> Int {
  proved require @has(row, column)
  claim never panics
  claim result == @source_of(row, column)

  classes = @outline.class_count()
  if row < classes { return row }
  if row == @outline.total_row() { classes } else { @down_to(row - classes, column) }
}

// The line that a figure flows into.
pub fn Lines.target(self, row: Int, column: Int) -> Int {
  proved require @has(row, column)
  claim never panics
  claim result == @target_of(row, column)

  subtotal = if row < @outline.class_count() { @outline.subtotal_of[row] } else { none }
  @down_to(subtotal else @outline.subtotal_count, column)
}

// The row and column of the figure that flows from one line to another.
pub fn Lines.figure(self, source: Int, target: Int) -> (Int, Int) {
  proved require @joins(source, target), source >= 0, target >= 0
  claim never panics
  claim result.0 == @row_at(source), result.1 == @column_at(target)

  classes = @outline.class_count()
  column = (target - @down_to(0, 0)) % @width
  if source < classes { return (source, column) }
  if source == classes { return (@outline.total_row(), column) }
  (classes + (source - @down_to(0, 0)) / @width, column)
}

// For each line, the flows that leave it. A negative figure flows backward, and a zero doesn't
// flow.
pub fn Lines.outflows(self, flows: Grid) -> List<List<Flow>> {
  proved require @fit(flows), flows.is_within(1 << 63)
  claim never panics
  claim @are_outflows(result, flows)

  var outflows = List.filled(@count(), List<Flow>())
  for row in 0..@height() {
    invariant @are_some_outflows(outflows, flows), @has_listed(outflows, flows, row, 0)

    for column in 0..@width {
      invariant @are_some_outflows(outflows, flows), @has_listed(outflows, flows, row, column)

      proof flow_of_figure(self, flows, row, column)
      spec before = outflows
      (source, target) = (@source(row, column), @target(row, column))
      amount = flows.rows[row][column]
      if amount > 0 { outflows[source].push(Flow { to: target, amount }) }
      if amount < 0 { outflows[target].push(Flow { to: source, amount: -amount }) }
      prove every from in 0..outflows.size {
        every to in 0..outflows.size {
          if leads_to(before[from], to) { leads_to(outflows[from], to) }
        }
      }
    }
  }

  outflows
}

// For each line, how much more flows out of it than into it.
pub fn Lines.surpluses(self, flows: Grid) -> List<Cents> {
  proved require @fit(flows), flows.is_within(1 << 63)
  claim never panics
  claim @are_surpluses(result, flows)

  var surpluses = List.filled<Cents>(@count(), 0)
  for row in 0..@height() {
    invariant surpluses.size == @count(),
      every line, surplus in surpluses {
        surplus == range_list(0, row).sum(above => @surplus_across(flows, line, above, @width))
          and -((row * @width) << 63) <= surplus <= (row * @width) << 63
      }

    spec before = surpluses
    prove (row + 1) * @width <= @height() * @width
    for column in 0..@width {
      invariant surpluses.size == before.size,
        every line, surplus in surpluses {
          surplus == before[line] + @surplus_across(flows, line, row, column)
            and -(column << 63) <= surplus - before[line] <= column << 63
        }

      proof ends_are_its_own(self, row, column)
      surpluses[@source(row, column)] += flows.rows[row][column]
      surpluses[@target(row, column)] -= flows.rows[row][column]
    }
  }

  surpluses
}
