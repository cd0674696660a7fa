import ./helpers { grid_of }

test "the largest move may be downward, and may be a total's" {
  gifts = grid_of([[101, 202]])
  figures = Figures.of(gifts, Outline.without_subtotals(1), 10)
  expect figures.moves.rows == [[-1, -2, -3], [-1, -2, -3]]
  expect (figures.moved_in_all, figures.largest_move) == (12, 3)
}
