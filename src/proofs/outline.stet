part of outline

// If each class's row adds up across, so does the sum of a group's rows.
pub proof fn groups_add_across(outline: Outline, table: Grid, subtotal: Int, count: Int) {
  spec classes = outline.class_count()

  claim range_list(0, count).sum(column => outline.group_sum(table, subtotal, column, classes))
    == range_list(0, classes)
      .sum(class => outline.counted(subtotal, class, table.sum_across(class, count)))

  sum_by_rows_or_columns(
    range_list(0, classes),
    range_list(0, count),
    (class, column) => outline.counted(subtotal, class, table.at(class, column)),
    class => outline.counted(subtotal, class, table.sum_across(class, count)),
    column => outline.group_sum(table, subtotal, column, classes),
  )
}

// The table is `plain`, with its subtotals put in above the last row.
proof fn subtotals_add_up(outline: Outline, plain: Grid, table: Grid) {
  spec classes = outline.class_count()
  spec width = plain.width

  require plain.adds_up(), plain.height == classes + 1
  require table.height == outline.total_row() + 1, table.width == width
  require every class in 0..classes {
    every column in 0..width { table.at(class, column) == plain.at(class, column) }
  }

  require every subtotal in 0..outline.subtotal_count {
    every column in 0..width {
      table.at(classes + subtotal, column) == outline.group_sum(plain, subtotal, column, classes)
    }
  }

  require every column in 0..width {
    table.at(outline.total_row(), column) == plain.at(classes, column)
  }

  claim outline.adds_up(table)

  prove every row in 0..table.height {
    table.sum_across(row, width - 1) == table.at(row, width - 1)
  } by {
    if row < classes {
      prove table.sum_across(row, width - 1) == plain.sum_across(row, width - 1)
    } else if row == outline.total_row() {
      prove table.sum_across(row, width - 1) == plain.sum_across(classes, width - 1)
    } else {
      spec subtotal = row - classes
      prove every column in 0..width {
        table.at(classes + subtotal, column) == outline.group_sum(plain, subtotal, column, classes)
      }

      groups_add_across(outline, plain, subtotal, width - 1)
      prove table.sum_across(row, width - 1) == range_list(0, width - 1)
        .sum(column => outline.group_sum(plain, subtotal, column, classes))
    }
  }

  prove every subtotal in 0..outline.subtotal_count {
    every column in 0..width {
      outline.group_sum(table, subtotal, column, classes)
        == outline.group_sum(plain, subtotal, column, classes)
    }
  }

  prove every column in 0..width {
    table.sum_down(column, classes) == plain.sum_down(column, classes)
  }
}
