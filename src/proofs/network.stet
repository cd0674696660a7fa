// Why the lines stand for the table's own sums.
part of lines

// With the last row and column negated, this is what it is for a table to add up.
pub spec fn Lines.sums_are_zero(self, flows: Grid) -> Bool {
  classes = @outline.class_count()
  (every row in 0..@height() { flows.sum_across(row, @width) == 0 })
    and @subtotals_agree(flows)
    and every column in 0..@width {
      flows.sum_down(column, classes) + flows.at(@outline.total_row(), column) == 0
    }
}

pub spec fn Lines.subtotals_agree(self, flows: Grid) -> Bool {
  classes = @outline.class_count()
  every subtotal in 0..@outline.subtotal_count {
    every column in 0..@width {
      @outline.group_sum(flows, subtotal, column, classes) == flows.at(classes + subtotal, column)
    }
  }
}

pub proof fn lines_keep_the_sums(lines: Lines, flows: Grid) {
  require lines.fit(flows)
  claim lines.add_up(flows) == lines.sums_are_zero(flows)

  if lines.add_up(flows) { sums_from_lines(lines, flows) }
  if lines.sums_are_zero(flows) { lines_from_sums(lines, flows) }
}

proof fn sums_from_lines(lines: Lines, flows: Grid) {
  spec classes = lines.outline.class_count()

  require lines.add_up(flows)

  claim lines.sums_are_zero(flows)

  prove every subtotal in 0..lines.outline.subtotal_count {
    every column in 0..lines.width {
      lines.outline.group_sum(flows, subtotal, column, classes)
        == flows.at(classes + subtotal, column)
    }
  } by {
    surplus_of_group(lines, flows, subtotal, column)
  }

  prove every column in 0..lines.width {
    flows.sum_down(column, classes) + flows.at(lines.outline.total_row(), column) == 0
  } by {
    surplus_of_column(lines, flows, column)
  }

  prove every class in 0..classes { flows.sum_across(class, lines.width) == 0 }

  surplus_of_row(lines, flows, classes)

  // A row of subtotals is the sum of its classes' rows.
  prove every row in classes..lines.outline.total_row() {
    flows.sum_across(row, lines.width) == 0
  } by {
    spec subtotal = row - classes
    outline.groups_add_across(lines.outline, flows, subtotal, lines.width)
  }
}

proof fn lines_from_sums(lines: Lines, flows: Grid) {
  spec classes = lines.outline.class_count()

  require lines.fit(flows), lines.sums_are_zero(flows)

  claim every line in 0..lines.count() { lines.surplus(flows, line) == 0 } by {
    if line <= classes {
      surplus_of_row(lines, flows, line)
    } else {
      spec subtotal = (line - classes - 1) / lines.width
      spec column = (line - classes - 1) % lines.width
      if subtotal < lines.outline.subtotal_count {
        surplus_of_group(lines, flows, subtotal, column)
      } else {
        surplus_of_column(lines, flows, column)
      }
    }
  }
}

proof fn surplus_of_row(lines: Lines, flows: Grid, line: Int) {
  spec own_row = if line == lines.outline.class_count() { lines.outline.total_row() } else { line }

  require 0 <= line <= lines.outline.class_count()

  claim line < lines.count(), lines.surplus(flows, line) == flows.sum_across(own_row, lines.width)

  prove every row in 0..lines.height() {
    lines.surplus_across(flows, line, row, lines.width)
      == if row == own_row { flows.sum_across(row, lines.width) } else { 0 }
  } by {
    prove every column in 0..lines.width {
      lines.share(line, row, column, flows.at(row, column))
        == if row == own_row { flows.at(row, column) } else { 0 }
    }
  }

  sums.sum_of_one_term(
    lines.height(),
    own_row,
    row => lines.surplus_across(flows, line, row, lines.width),
  )
}

// What flows into the line that runs down to a subtotal, from one row.
spec fn Lines.inflow(self, flows: Grid, subtotal: Int, row: Int, column: Int) -> Int {
  if @counter_of(row) == subtotal { flows.at(row, column) } else { 0 }
}

proof fn surplus_down(lines: Lines, flows: Grid, subtotal: Int, column: Int) {
  spec line = lines.line_down(subtotal, column)
  spec own_row = if subtotal < lines.outline.subtotal_count {
    lines.outline.class_count() + subtotal
  } else {
    -1
  }

  require 0 <= subtotal <= lines.outline.subtotal_count, 0 <= column < lines.width

  claim 0 <= line < lines.count()
  claim lines.surplus(flows, line)
    == flows.at(own_row, column)
      - range_list(0, lines.height()).sum(row => lines.inflow(flows, subtotal, row, column))

  prove every row in 0..lines.height() {
    lines.surplus_across(flows, line, row, lines.width)
      == (if row == own_row { flows.at(row, column) } else { 0 })
        - lines.inflow(flows, subtotal, row, column)
  } by {
    prove every other in 0..lines.width {
      (lines.source_of(row, other) == line) == (row == own_row and other == column)
        and (lines.target_of(row, other) == line)
          == (lines.counter_of(row) == subtotal and other == column)
    }

    sums.sum_of_one_term(
      lines.width,
      column,
      other => lines.share(line, row, other, flows.at(row, other)),
    )
  }

  sums.sum_of_one_term(
    lines.height(),
    own_row,
    row => lines.surplus_across(flows, line, row, lines.width)
      + lines.inflow(flows, subtotal, row, column),
  )
}

proof fn surplus_of_group(lines: Lines, flows: Grid, subtotal: Int, column: Int) {
  spec classes = lines.outline.class_count()
  spec line = lines.line_down(subtotal, column)

  require 0 <= subtotal < lines.outline.subtotal_count, 0 <= column < lines.width

  claim 0 <= line < lines.count()
  claim lines.surplus(flows, line)
    == flows.at(classes + subtotal, column)
      - lines.outline.group_sum(flows, subtotal, column, classes)

  surplus_down(lines, flows, subtotal, column)
  sum_same(
    range_list(0, classes),
    row => lines.inflow(flows, subtotal, row, column),
    class => lines.outline.counted(subtotal, class, flows.at(class, column)),
  )
  prove every count in classes..=lines.height() {
    range_list(0, count).sum(row => lines.inflow(flows, subtotal, row, column))
      == lines.outline.group_sum(flows, subtotal, column, classes)
  }
}

// Each class reaches the whole column just once, by itself or through its subtotal.
proof fn surplus_of_column(lines: Lines, flows: Grid, column: Int) {
  spec classes = lines.outline.class_count()
  spec last = lines.outline.subtotal_count
  spec line = lines.line_down(last, column)

  require 0 <= column < lines.width, lines.subtotals_agree(flows)

  claim 0 <= line < lines.count()
  claim lines.surplus(flows, line)
    == -flows.sum_down(column, classes) - flows.at(classes + last, column)

  surplus_down(lines, flows, last, column)
  prove every count in 0..=last {
    range_list(0, classes + count).sum(row => lines.inflow(flows, last, row, column))
      == range_list(0, classes).sum(row => lines.inflow(flows, last, row, column))
        + range_list(0, count)
          .sum(subtotal => lines.outline.group_sum(flows, subtotal, column, classes))
  }

  prove every class in 0..classes {
    flows.at(class, column) - lines.inflow(flows, last, class, column) == range_list(0, last)
      .sum(subtotal => lines.outline.counted(subtotal, class, flows.at(class, column)))
  } by {
    sums.sum_of_one_term(
      last,
      lines.counter_of(class),
      subtotal => lines.outline.counted(subtotal, class, flows.at(class, column)),
    )
  }

  sum_by_rows_or_columns(
    range_list(0, classes),
    range_list(0, last),
    (class, subtotal) => lines.outline.counted(subtotal, class, flows.at(class, column)),
    class => flows.at(class, column) - lines.inflow(flows, last, class, column),
    subtotal => lines.outline.group_sum(flows, subtotal, column, classes),
  )
}
