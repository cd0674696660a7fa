part of rounding

proof fn negated_neighbor(rounded: Int, exact: Int, unit: Int) {
  require money.is_neighbor(rounded, exact, unit)
  claim money.is_neighbor(-rounded, -exact, unit)
}

// The row and column totals have the opposite sign, and the entries and the grand total don't.
spec fn signed_at(table: Grid, row: Int, column: Int) -> Int {
  is_total = (row == table.height - 1) != (column == table.width - 1)
  if is_total { -table.at(row, column) } else { table.at(row, column) }
}

spec fn has_totals_negated(signed: Grid, table: Grid) -> Bool {
  signed.height == table.height and signed.width == table.width and every row in 0..table.height {
    every column in 0..table.width { signed.at(row, column) == signed_at(table, row, column) }
  }
}

spec fn signed_across(table: Grid, row: Int, count: Int) -> Int {
  range_list(0, count).sum(column => signed_at(table, row, column))
}

spec fn signed_down(table: Grid, column: Int, count: Int) -> Int {
  range_list(0, count).sum(row => signed_at(table, row, column))
}

proof fn adds_up_as_sums_of_zero(table: Grid) {
  require table.height > 0, table.width > 0
  claim table.adds_up()
    == ((every row in 0..table.height { signed_across(table, row, table.width) == 0 })
      and (every column in 0..table.width { signed_down(table, column, table.height) == 0 }))

  spec last_row = table.height - 1
  spec last_column = table.width - 1
  prove every row in 0..table.height {
    (signed_across(table, row, table.width) == 0)
      == (table.sum_across(row, last_column) == table.at(row, last_column))
  } by {
    spec entries = signed_across(table, row, last_column)
    prove signed_across(table, row, table.width) == entries + signed_at(table, row, last_column)
    prove if row < last_row { entries == table.sum_across(row, last_column) }
    prove if row == last_row { entries == -table.sum_across(row, last_column) }
  }

  prove every column in 0..table.width {
    (signed_down(table, column, table.height) == 0)
      == (table.sum_down(column, last_row) == table.at(last_row, column))
  } by {
    spec entries = signed_down(table, column, last_row)
    prove signed_down(table, column, table.height) == entries + signed_at(table, last_row, column)
    prove if column < last_column { entries == table.sum_down(column, last_row) }
    prove if column == last_column { entries == -table.sum_down(column, last_row) }
  }
}

proof fn negating_totals_keeps_sums(signed: Grid, table: Grid) {
  require has_totals_negated(signed, table)
  claim if table.height > 0 and table.width > 0 { table.adds_up() == signed.lines_sum_to_zero() }

  prove every row in 0..table.height {
    signed.sum_across(row, table.width) == signed_across(table, row, table.width)
  }

  prove every column in 0..table.width {
    signed.sum_down(column, table.height) == signed_down(table, column, table.height)
  }

  if table.height > 0 and table.width > 0 { adds_up_as_sums_of_zero(table) }
}
