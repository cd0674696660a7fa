// Lines 0 and 1 are the rows, and lines 2 to 4 are the columns.
fn sample() -> Moves {
  exact = Grid.of(3, [[6, 7, -13], [-6, 0, 6]]) else panic("the rows are alike")
  Moves.to_nearest(exact, 10)
}

test "rounding each figure by itself leaves surpluses" {
  expect sample().grid.rows == [[4, 3, 3], [-4, 0, 4]]
  expect sample().surpluses == [10, 0, 0, -3, -7]
}

test "a flip rounds one figure the other way, and passes on one unit" {
  var moves = sample()
  expect moves.flip_cost(0, 2) == 2
  moves.flip(0, 2)
  expect moves.grid.rows == [[-6, 3, 3], [-4, 0, 4]]
  expect moves.surpluses == [0, 0, 10, -3, -7]

  expect moves.flip_cost(2, 0) == -2
  moves.flip(2, 0)
  expect moves == sample()
}
