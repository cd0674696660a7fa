part of moves

// A line's exact figures add up, so its moves have the same surplus as its rounded figures.
proof fn surpluses_are_multiples(network: Lines, moves: Grid, exact: Grid, unit: Unit) {
  require network.add_up(exact), exact.has_room(), are_to_neighbors(moves, exact, unit)
  claim every line in 0..network.count() { network.surplus(moves, line) % unit == 0 } by {
    spec rounded = exact.plus(moves)
    lines.surpluses_add(network, exact, moves, rounded)
    prove every row in 0..exact.height {
      network.surplus_across(rounded, line, row, exact.width) % unit == 0
    } by {
      sums.sum_of_multiples(
        exact.width,
        column => network.share(line, row, column, rounded.at(row, column)),
        unit,
      )
    }

    sums.sum_of_multiples(
      exact.height,
      row => network.surplus_across(rounded, line, row, exact.width),
      unit,
    )
  }
}

// The pinned lines are those of the last figure, and of no other.
pub proof fn grand_total_is_pinned(moves: Moves, row: Int, column: Int) {
  spec source = moves.lines.source_of(row, column)
  spec target = moves.lines.target_of(row, column)
  spec is_last = row == moves.grid.height - 1 and column == moves.grid.width - 1

  require moves.lines.has(row, column)

  claim 0 <= source < target < moves.surpluses.size
  claim moves.is_pinned(source, target) == is_last, moves.is_pinned(target, source) == is_last
}
