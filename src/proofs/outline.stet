part of outline

// If each class's row adds up across, so does the sum of a group's rows.
pub proof fn groups_add_across(outline: Outline, table: Grid, subtotal: Int, count: Int) {
  spec classes = outline.class_count()

  claim range_list(0, count).sum(column => outline.group_sum(table, subtotal, column, classes))
    == range_list(0, classes)
      .sum(class => outline.counted(subtotal, class, table.sum_across(class, count)))

  sum_by_rows_or_columns(
    range_list(0, classes),
    range_list(0, count),
    (class, column) => outline.counted(subtotal, class, table.at(class, column)),
    class => outline.counted(subtotal, class, table.sum_across(class, count)),
    column => outline.group_sum(table, subtotal, column, classes),
  )
}

// So does the sum of all their rows.
proof fn totals_add_across(table: Grid, count: Int) {
  claim range_list(0, count).sum(column => table.sum_down(column, table.height))
    == range_list(0, table.height).sum(row => table.sum_across(row, count))

  sum_by_rows_or_columns(
    range_list(0, table.height),
    range_list(0, count),
    (row, column) => table.at(row, column),
    row => table.sum_across(row, count),
    column => table.sum_down(column, table.height),
  )
}

// The table is `class_rows`, with their subtotals and the Total row below them.
proof fn sums_below_add_up(outline: Outline, class_rows: Grid, table: Grid) {
  spec classes = outline.class_count()
  spec width = class_rows.width

  require class_rows.height == classes, width > 0
  require every class in 0..classes {
    class_rows.sum_across(class, width - 1) == class_rows.at(class, width - 1)
  }

  require table.height == outline.total_row() + 1, table.width == width
  require every class in 0..classes {
    every column in 0..width { table.at(class, column) == class_rows.at(class, column) }
  }

  require every subtotal in 0..outline.subtotal_count {
    every column in 0..width {
      table.at(classes + subtotal, column)
        == outline.group_sum(class_rows, subtotal, column, classes)
    }
  }

  require every column in 0..width {
    table.at(outline.total_row(), column) == class_rows.sum_down(column, classes)
  }

  claim outline.adds_up(table)

  prove every row in 0..table.height {
    table.sum_across(row, width - 1) == table.at(row, width - 1)
  } by {
    if row < classes {
      prove table.sum_across(row, width - 1) == class_rows.sum_across(row, width - 1)
    } else if row == outline.total_row() {
      totals_add_across(class_rows, width - 1)
      prove table.sum_across(row, width - 1)
        == range_list(0, width - 1).sum(column => class_rows.sum_down(column, classes))
    } else {
      spec subtotal = row - classes
      prove every column in 0..width {
        table.at(classes + subtotal, column)
          == outline.group_sum(class_rows, subtotal, column, classes)
      }

      groups_add_across(outline, class_rows, subtotal, width - 1)
      prove table.sum_across(row, width - 1) == range_list(0, width - 1)
        .sum(column => outline.group_sum(class_rows, subtotal, column, classes))
    }
  }

  prove every subtotal in 0..outline.subtotal_count {
    every column in 0..width {
      outline.group_sum(table, subtotal, column, classes)
        == outline.group_sum(class_rows, subtotal, column, classes)
    }
  }

  prove every column in 0..width {
    table.sum_down(column, classes) == class_rows.sum_down(column, classes)
  }
}
