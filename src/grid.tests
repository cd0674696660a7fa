import ./helpers { grid_of }

test "totals are added down the side and along the bottom" {
  gifts = grid_of([[1, 2, 3], [40, 0, -60]])
  expect gifts.with_totals().rows == [[1, 2, 3, 6], [40, 0, -60, -20], [41, 2, -57, -14]]
}

test "a grid can't be ragged" { expect Grid.of(2, [[1, 2], [3]]) is none }
