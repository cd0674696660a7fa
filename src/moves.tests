import ./helpers { grid_of }
import ./outline { Outline }

// Lines 0 to 2 are the rows, and lines 3 to 5 are the columns.
fn sample() -> Moves {
  exact = grid_of([[6, 7, -13], [-6, 0, 6], [0, -7, 7]])
  Moves.to_nearest(exact, Lines(Outline.without_subtotals(2), 3), 10)
}

test "rounding each figure by itself leaves surpluses" {
  expect sample().grid.rows == [[4, 3, 3], [-4, 0, 4], [0, -3, 3]]
  expect sample().surpluses == [10, 0, 0, 0, 0, -10]
}

test "a flip rounds one figure the other way, and passes on one unit" {
  var moves = sample()
  expect moves.outflows[0].has(Flow { to: 3, amount: 4 }) and moves.flip_cost(4) == 2
  moves.flip(0, 3)
  expect moves.grid.rows == [[-6, 3, 3], [-4, 0, 4], [0, -3, 3]]
  expect moves.surpluses == [0, 0, 0, 10, 0, -10]

  expect moves.outflows[3].has(Flow { to: 0, amount: 6 }) and moves.flip_cost(6) == -2
  moves.flip(3, 0)
  expect moves.grid == sample().grid
  expect moves.surpluses == sample().surpluses
}
