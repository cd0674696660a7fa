import ./helpers { grid_of }

fn sample_gifts() -> Grid { grid_of([[1, 2], [10, 20], [100, 200], [3, -4], [30, 0]]) }

const sample_rows: List<List<Cents>> = [
  [1, 2, 3],
  [10, 20, 30],
  [100, 200, 300],
  [3, -4, -1],
  [30, 0, 30],
]

test "totals are added down the side and along the bottom" {
  table = Outline.without_subtotals(2).with_totals(grid_of([[1, 2, 3], [40, 0, -60]]))
  expect table.rows == [[1, 2, 3, 6], [40, 0, -60, -20], [41, 2, -57, -14]]
}

test "each subtotal counts its own classes, and the Total row counts each class once" {
  table = Outline(2, [0, 1, none, 0, 1]).with_totals(sample_gifts())
  expect table.rows[..5] == sample_rows
  expect table.rows[5..] == [[4, -2, 2], [40, 20, 60], [144, 218, 362]]
}

test "a table without subtotals gets just its totals" {
  expect Outline.without_subtotals(5).with_totals(sample_gifts())
    == grid_of(sample_rows + [[144, 218, 362]])
}
