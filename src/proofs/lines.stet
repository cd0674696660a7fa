part of lines

// A figure has two lines, which no other figure shares.
pub proof fn ends_are_its_own(lines: Lines, row: Int, column: Int) {
  require lines.has(row, column)
  claim 0 <= lines.source_of(row, column) < lines.target_of(row, column) < lines.count()
  claim lines.row_at(lines.source_of(row, column)) == row
  claim lines.column_at(lines.target_of(row, column)) == column
}

// No other figure's flow changes with it.
pub proof fn flow_after_change(lines: Lines, before: Grid, after: Grid, row: Int, column: Int) {
  spec source = lines.source_of(row, column)
  spec target = lines.target_of(row, column)

  require lines.has(row, column), differ_only_at(lines, before, after, row, column)

  claim every from in 0..lines.count() {
    every to in 0..lines.count() {
      lines.flow(after, from, to)
        == if from == source and to == target {
          after.at(row, column)
        } else if from == target and to == source {
          -after.at(row, column)
        } else {
          lines.flow(before, from, to)
        }
    }
  }

  ends_are_its_own(lines, row, column)
}

pub proof fn flow_of_figure(lines: Lines, flows: Grid, row: Int, column: Int) {
  spec source = lines.source_of(row, column)
  spec target = lines.target_of(row, column)

  require lines.has(row, column)

  claim 0 <= source < target < lines.count()
  claim lines.flow(flows, source, target) == flows.at(row, column)
  claim lines.flow(flows, target, source) == -flows.at(row, column)

  ends_are_its_own(lines, row, column)
}

pub proof fn figure_of_flow(lines: Lines, flows: Grid, from: Int, to: Int) {
  require lines.flow(flows, from, to) != 0
  claim lines.joins(min(from, to), max(from, to))
}

// The figures before this one have their flows in the lists.
spec fn Lines.has_listed(self, outflows: [List<Flow>], flows: Grid, row: Int, column: Int) -> Bool {
  every source in 0..outflows.size {
    every target in 0..outflows.size {
      (r, c) = (@row_at(source), @column_at(target))
      if @joins(source, target) and (r < row or (r == row and c < column)) {
        (flows.at(r, c) <= 0 or leads_to(outflows[source], target))
          and (flows.at(r, c) >= 0 or leads_to(outflows[target], source))
      }
    }
  }
}

pub spec fn differ_only_at(lines: Lines, before: Grid, after: Grid, row: Int, column: Int) -> Bool {
  every r in 0..lines.height() {
    every c in 0..lines.width {
      (r == row and c == column) or after.at(r, c) == before.at(r, c)
    }
  }
}

pub proof fn surplus_after_change(lines: Lines, before: Grid, after: Grid, row: Int, column: Int) {
  require lines.has(row, column), differ_only_at(lines, before, after, row, column)
  claim every line in 0..lines.count() {
    lines.surplus(after, line)
      == lines.surplus(before, line)
        + lines.share(line, row, column, after.at(row, column) - before.at(row, column))
  } by {
    sum_differs_at(
      range_list(0, lines.width),
      column,
      c => lines.share(line, row, c, after.at(row, c)),
      c => lines.share(line, row, c, before.at(row, c)),
    )

    sum_differs_at(
      range_list(0, lines.height()),
      row,
      r => lines.surplus_across(after, line, r, lines.width),
      r => lines.surplus_across(before, line, r, lines.width),
    )
  }
}

pub proof fn surpluses_add(lines: Lines, a: Grid, b: Grid, sum: Grid) {
  require every row in 0..lines.height() {
    every column in 0..lines.width { sum.at(row, column) == a.at(row, column) + b.at(row, column) }
  }

  claim every line in 0..lines.count() {
    lines.surplus(sum, line) == lines.surplus(a, line) + lines.surplus(b, line)
  } by {
    prove every row in 0..lines.height() {
      lines.surplus_across(sum, line, row, lines.width)
        == lines.surplus_across(a, line, row, lines.width)
          + lines.surplus_across(b, line, row, lines.width)
    }
  }
}

pub proof fn surplus_is_bounded(lines: Lines, flows: Grid, line: Int) {
  require lines.fit(flows), flows.is_within(1 << 63)
  claim -(1 << 113) <= lines.surplus(flows, line) <= 1 << 113

  spec limit = lines.width << 63
  prove every row in 0..lines.height() {
    -limit <= lines.surplus_across(flows, line, row, lines.width) <= limit
  } by {
    sum_bounds(
      range_list(0, lines.width),
      column => lines.share(line, row, column, flows.at(row, column)),
      -(1 << 63),
      1 << 63,
    )
  }

  sum_bounds(
    range_list(0, lines.height()),
    row => lines.surplus_across(flows, line, row, lines.width),
    -limit,
    limit,
  )
}

// Give each line a weight. Then weighing the lines' surpluses comes to the same as weighing each
// figure by the difference between its two lines.
pub proof fn weigh_by_lines_or_figures(
  lines: Lines,
  flows: Grid,
  weight: fn(Int) -> Int,
  weighed_line: fn(Int) -> Int,
  weighed_figure: fn(Int, Int) -> Int,
) {
  spec every_line = range_list(0, lines.count())
  spec rows = range_list(0, lines.height())
  spec columns = range_list(0, lines.width)

  require every line in 0..lines.count() {
    weighed_line(line) == weight(line) * lines.surplus(flows, line)
  }

  require every row in 0..lines.height() {
    every column in 0..lines.width {
      weighed_figure(row, column)
        == (weight(lines.source_of(row, column)) - weight(lines.target_of(row, column)))
          * flows.at(row, column)
    }
  }

  claim every_line.sum(weighed_line)
    == rows.sum(row => columns.sum(column => weighed_figure(row, column)))

  prove every row in 0..lines.height() {
    columns.sum(column => weighed_figure(row, column))
      == every_line.sum(line => weight(line) * lines.surplus_across(flows, line, row, lines.width))
  } by {
    weigh_a_row(lines, flows, row, weight, column => weighed_figure(row, column))
  }

  prove every line in 0..lines.count() {
    weighed_line(line)
      == rows.sum(row => weight(line) * lines.surplus_across(flows, line, row, lines.width))
  } by {
    sum_scaled(
      rows,
      weight(line),
      row => lines.surplus_across(flows, line, row, lines.width),
      row => weight(line) * lines.surplus_across(flows, line, row, lines.width),
    )
  }

  sum_by_rows_or_columns(
    every_line,
    rows,
    (line, row) => weight(line) * lines.surplus_across(flows, line, row, lines.width),
    weighed_line,
    row => columns.sum(column => weighed_figure(row, column)),
  )
}

proof fn weigh_a_row(
  lines: Lines,
  flows: Grid,
  row: Int,
  weight: fn(Int) -> Int,
  weighed: fn(Int) -> Int,
) {
  spec every_line = range_list(0, lines.count())
  spec columns = range_list(0, lines.width)

  require 0 <= row < lines.height()
  require every column in 0..lines.width {
    weighed(column)
      == (weight(lines.source_of(row, column)) - weight(lines.target_of(row, column)))
        * flows.at(row, column)
  }

  claim columns.sum(weighed)
    == every_line.sum(line => weight(line) * lines.surplus_across(flows, line, row, lines.width))

  prove every column in 0..lines.width {
    weighed(column) == every_line.sum(
      line => weight(line) * lines.share(line, row, column, flows.at(row, column))
    )
  } by {
    sums.sum_of_two_terms(
      lines.count(),
      lines.source_of(row, column),
      lines.target_of(row, column),
      line => weight(line) * lines.share(line, row, column, flows.at(row, column)),
    )
  }

  sum_by_rows_or_columns(
    every_line,
    columns,
    (line, column) => weight(line) * lines.share(line, row, column, flows.at(row, column)),
    line => weight(line) * lines.surplus_across(flows, line, row, lines.width),
    weighed,
  )
}
