part of moves

proof fn multiples_add(a: Int, b: Int, unit: Int) {
  require unit > 0, a % unit == 0, b % unit == 0
  claim (a + b) % unit == 0, (a - b) % unit == 0
}

proof fn sum_of_multiples(count: Int, term: fn(Int) -> Int, unit: Int) {
  require unit > 0, every at in 0..count { term(at) % unit == 0 }
  claim range_list(0, count).sum(term) % unit == 0
  decreases count

  if count > 0 { sum_of_multiples(count - 1, term, unit) }
}

// A line's exact figures sum to zero, so its moves have the same sum as its rounded figures.
proof fn surpluses_are_multiples(surpluses: [Cents], moves: Grid, exact: Grid, unit: Int) {
  require unit > 0, exact.lines_sum_to_zero()
  require are_to_neighbors(moves, exact, unit), are_surpluses(surpluses, moves)
  claim every surplus in surpluses { surplus % unit == 0 }

  prove every row in 0..moves.height { surpluses[row] % unit == 0 } by {
    sum_of_multiples(moves.width, column => exact.at(row, column) + moves.at(row, column), unit)
    prove range_list(0, moves.width).sum(column => exact.at(row, column) + moves.at(row, column))
      == surpluses[row]
  }

  prove every line in moves.height..surpluses.size { surpluses[line] % unit == 0 } by {
    spec column = line - moves.height
    sum_of_multiples(moves.height, row => exact.at(row, column) + moves.at(row, column), unit)
    prove range_list(0, moves.height).sum(row => exact.at(row, column) + moves.at(row, column))
      == -surpluses[line]
    multiples_add(0, -surpluses[line], unit)
  }
}

// A surplus is the sum of a line's moves, and each of those has 64 bits.
proof fn surplus_is_bounded(moves: Moves, line: Int) {
  require 0 <= line < moves.surpluses.size
  claim -(1 << 120) <= moves.surpluses[line] <= 1 << 120

  spec height = moves.grid.height
  if line < height {
    sum_bounds(
      range_list(0, moves.grid.width),
      column => moves.grid.at(line, column),
      -(1 << 63),
      1 << 63,
    )
  } else {
    sum_bounds(range_list(0, height), row => moves.grid.at(row, line - height), -(1 << 63), 1 << 63)
  }
}
