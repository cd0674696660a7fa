test "the largest move may be downward, and may be a total's" {
  gifts = Grid.of(2, [[101, 202]]) else panic("the rows are alike")
  figures = Figures.of(gifts, Outline.without_subtotals(1), 10)
  expect figures.moves.rows == [[-1, -2, -3], [-1, -2, -3]]
  expect (figures.moved_in_all, figures.largest_move) == (12, 3)
}
