import ./helpers { grid_of }

// Lines 0 to 2 are the classes, of which the first and last are a group, and line 3 is the Total
// row. Lines 4 and 5 are the group's parts of the columns, and lines 6 and 7 are the whole columns.
fn sample() -> Lines { Lines(Outline(1, [0, none, 0]), 2) }

// Where each line's flows go, if every figure is this amount.
fn Lines.destinations(self, amount: Cents) -> List<List<Int>> {
  outflows = @outflows(Grid.filled_by(@height(), @width, (_, _) => amount))
  outflows.map(flows => flows.map(flow => flow.to))
}

test "without subtotals, the lines are the rows and then the columns" {
  lines = Lines(Outline.without_subtotals(2), 2)
  expect lines.destinations(1) == [[3, 4], [3, 4], [3, 4], [], []]
  expect lines.destinations(-1) == [[], [], [], [0, 1, 2], [0, 1, 2]]
  expect lines.destinations(0) == [[], [], [], [], []]
}

test "a group's classes reach the whole column only through their subtotal" {
  expect sample().destinations(1) == [[4, 5], [6, 7], [4, 5], [6, 7], [6], [7], [], []]
  expect sample().destinations(-1) == [[], [], [], [], [0, 2], [0, 2], [1, 4, 3], [1, 5, 3]]
}

test "each figure is found from its own two lines" {
  lines = Lines(Outline(2, [1, 0, none, 0, 1]), each(1..=3))
  (row, column) = (each(0..8), each(0..lines.width))
  (source, target) = (lines.source(row, column), lines.target(row, column))
  expect 0 <= source < target < lines.count() and lines.figure(source, target) == (row, column)
}

test "a subtotal that's too large leaves a surplus in its group, and a shortfall in its column" {
  subtotal = each(4, 5)
  flows = grid_of([[1, -1], [20, -20], [3, -3], [subtotal, -4], [-24, 24]])
  expect sample().surpluses(flows) == [0, 0, 0, 0, subtotal - 4, 0, 4 - subtotal, 0]
}
