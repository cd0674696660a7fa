import ./helpers { grid_of }

test "each row's sum is put after it" {
  expect grid_of([[1, 2, 3], [40, 0, -60]]).with_row_sums().rows
    == [[1, 2, 3, 6], [40, 0, -60, -20]]
}

test "a grid can't be ragged" { expect Grid.of(2, [[1, 2], [3]]) is none }
