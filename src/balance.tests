import ./helpers { grid_of }
import ./lines { Lines }
import ./money { Unit }
import ./outline { Outline }

fn moves_for(rows: List<List<Cents>>, unit: Unit) -> List<List<Cents>> {
  exact = grid_of(rows)
  lines = Lines(Outline.without_subtotals(exact.height - 1), exact.width)
  var moves = Moves.to_nearest(exact, lines, unit)
  _ = balance(edit moves)
  moves.grid.rows
}

test "a grid whose nearest multiples add up keeps them" {
  expect moves_for([[6, -6], [-6, 6]], 10) == [[4, -4], [-4, 4]]
}

test "the figure that's nearest to a half is the one that goes the other way" {
  expect moves_for([[3, 4, -7], [-3, -4, 7]], 10) == [[-3, 6, -3], [3, -6, 3]]
}

test "a surplus goes around a figure that's on a multiple" {
  moves = moves_for([[0, 5, 5, -10], [5, 0, 5, -10], [-5, -5, -10, 20]], 10)
  expect moves == [[0, 5, -5, 0], [-5, 0, 5, 0], [5, -5, 0, 0]]
}
