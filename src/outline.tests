import ./helpers { grid_of }

fn sample_gifts() -> Grid { grid_of([[1, 2], [10, 20], [100, 200], [3, -4], [30, 0]]) }

test "each subtotal counts its own classes, and the Total row counts each class once" {
  table = Outline(2, [0, 1, none, 0, 1]).with_totals(sample_gifts())
  expect table.rows[..5] == sample_gifts().with_totals().rows[..5]
  expect table.rows[5..] == [[4, -2, 2], [40, 20, 60], [144, 218, 362]]
}

test "a table without subtotals gets just its totals" {
  expect Outline.without_subtotals(5).with_totals(sample_gifts()) == sample_gifts().with_totals()
}
