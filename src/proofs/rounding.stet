part of rounding

proof fn negated_neighbor(rounded: Int, exact: Int, unit: Int) {
  require money.is_neighbor(rounded, exact, unit)
  claim money.is_neighbor(-rounded, -exact, unit)
}

proof fn adds_up_as_sums_of_zero(signed: Grid, table: Grid) {
  require has_totals_negated(signed, table)
  claim if table.height > 0 and table.width > 0 { table.adds_up() == signed.lines_sum_to_zero() }

  spec last_row = table.height - 1
  spec last_column = table.width - 1
  if last_row >= 0 and last_column >= 0 {
    prove every row in 0..table.height {
      (signed.sum_across(row, table.width) == 0)
        == (table.sum_across(row, last_column) == table.at(row, last_column))
    } by {
      prove signed.sum_across(row, table.width)
        == signed.sum_across(row, last_column) + signed.at(row, last_column)
      prove if row < last_row {
        signed.sum_across(row, last_column) == table.sum_across(row, last_column)
      }

      prove if row == last_row {
        signed.sum_across(row, last_column) == -table.sum_across(row, last_column)
      }
    }

    prove every column in 0..table.width {
      (signed.sum_down(column, table.height) == 0)
        == (table.sum_down(column, last_row) == table.at(last_row, column))
    } by {
      prove signed.sum_down(column, table.height)
        == signed.sum_down(column, last_row) + signed.at(last_row, column)
      prove if column < last_column {
        signed.sum_down(column, last_row) == table.sum_down(column, last_row)
      }

      prove if column == last_column {
        signed.sum_down(column, last_row) == -table.sum_down(column, last_row)
      }
    }
  }
}
