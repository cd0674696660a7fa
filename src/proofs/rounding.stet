part of rounding

proof fn negated_neighbor(rounded: Int, exact: Int, unit: Int) {
  require money.is_neighbor(rounded, exact, unit)
  claim money.is_neighbor(-rounded, -exact, unit)
}

// The row and column totals have the opposite sign, and the entries and the grand total don't.
spec fn signed_at(table: Grid, row: Int, column: Int) -> Int {
  is_total = (row == table.height - 1) != (column == table.width - 1)
  if is_total { -table.at(row, column) } else { table.at(row, column) }
}

spec fn has_totals_negated(signed: Grid, table: Grid) -> Bool {
  signed.height == table.height and signed.width == table.width and every row in 0..table.height {
    every column in 0..table.width { signed.at(row, column) == signed_at(table, row, column) }
  }
}

proof fn negating_totals_keeps_sums(network: Lines, signed: Grid, table: Grid) {
  spec classes = network.outline.class_count()
  spec last_row = table.height - 1
  spec last_column = table.width - 1

  require has_totals_negated(signed, table), network.fit(table)

  claim network.outline.adds_up(table) == network.add_up(signed)

  lines.lines_keep_the_sums(network, signed)
  prove every row in 0..table.height {
    (signed.sum_across(row, table.width) == 0)
      == (table.sum_across(row, last_column) == table.at(row, last_column))
  } by {
    spec entries = signed.sum_across(row, last_column)
    prove signed.sum_across(row, table.width) == entries + signed.at(row, last_column)
    prove if row < last_row { entries == table.sum_across(row, last_column) }
    prove if row == last_row { entries == -table.sum_across(row, last_column) }
  }

  prove every subtotal in 0..network.outline.subtotal_count {
    every column in 0..table.width {
      (network.outline.group_sum(signed, subtotal, column, classes)
          == signed.at(classes + subtotal, column))
        == (network.outline.group_sum(table, subtotal, column, classes)
          == table.at(classes + subtotal, column))
    }
  } by {
    spec entries = network.outline.group_sum(signed, subtotal, column, classes)
    prove if column < last_column {
      entries == network.outline.group_sum(table, subtotal, column, classes)
    }

    prove if column == last_column {
      entries == -network.outline.group_sum(table, subtotal, column, classes)
    } by {
      sum_scaled(
        range_list(0, classes),
        -1,
        class => network.outline.counted(subtotal, class, table.at(class, column)),
        class => network.outline.counted(subtotal, class, signed.at(class, column)),
      )
    }
  }

  prove every column in 0..table.width {
    (signed.sum_down(column, classes) + signed.at(last_row, column) == 0)
      == (table.sum_down(column, classes) == table.at(last_row, column))
  } by {
    spec entries = signed.sum_down(column, classes)
    prove if column < last_column { entries == table.sum_down(column, classes) }
    prove if column == last_column { entries == -table.sum_down(column, classes) }
  }
}
