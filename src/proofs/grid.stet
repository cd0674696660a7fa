part of grid

// The row totals and the column totals come to the same grand total.
pub proof fn totals_agree(grid: Grid) {
  claim range_list(0, grid.height).sum(row => grid.sum_across(row, grid.width))
    == range_list(0, grid.width).sum(column => grid.sum_down(column, grid.height))

  sum_by_rows_or_columns(
    range_list(0, grid.height),
    range_list(0, grid.width),
    (row, column) => grid.at(row, column),
    row => grid.sum_across(row, grid.width),
    column => grid.sum_down(column, grid.height),
  )
}

proof fn totals_add_up(gifts: Grid, table: Grid) {
  spec height = gifts.height
  spec width = gifts.width

  require table.height == height + 1, table.width == width + 1
  require every row in 0..height {
    every column in 0..width { table.at(row, column) == gifts.at(row, column) }
  }

  require every row in 0..height { table.at(row, width) == gifts.sum_across(row, width) }
  require every column in 0..width { table.at(height, column) == gifts.sum_down(column, height) }
  require table.at(height, width) == range_list(0, height).sum(row => gifts.sum_across(row, width))

  claim table.adds_up()

  totals_agree(gifts)
  prove every row in 0..height { table.sum_across(row, width) == gifts.sum_across(row, width) }
  prove every column in 0..width {
    table.sum_down(column, height) == gifts.sum_down(column, height)
  }

  prove table.sum_across(height, width)
    == range_list(0, width).sum(column => gifts.sum_down(column, height))
}
