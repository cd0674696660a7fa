// Why a rounding whose moves have prices is the closest one.
part of rounding

// Two neighboring multiples of one figure are the same, or a unit apart.
proof fn neighbors_differ_by_a_unit(a: Int, b: Int, exact: Int, unit: Int) {
  require money.is_neighbor(a, exact, unit), money.is_neighbor(b, exact, unit)
  claim a == b or a == b + unit or a == b - unit
}

proof fn only_one_is_nearest(a: Int, b: Int, exact: Int, unit: Int) {
  require money.is_nearest(a, exact, unit), money.is_nearest(b, exact, unit)
  claim a == b
}

// A rival has the same grand total, so it differs from the rounding by some flips, and each of
// those costs at least the difference between its lines' prices. Both tables add up, so each line
// has as many flips in as out, and the prices cancel.
proof fn no_rival_is_closer(
  exact: Grid,
  rounded: Grid,
  rival: Grid,
  moves: Moves,
  prices: [Cents],
) {
  spec height = exact.height
  spec width = exact.width

  require is_rounding(rounded, exact, moves.lines.outline, moves.unit),
    is_rounding(rival, exact, moves.lines.outline, moves.unit)
  require moves.grid.height == height, moves.grid.width == width, moves.is_priced_by(prices)
  require every row in 0..height {
    every column in 0..width {
      moves.grid.at(row, column) == signed_at(rounded, row, column) - signed_at(exact, row, column)
    }
  }

  claim distance(rounded, exact) <= distance(rival, exact)

  only_one_is_nearest(rounded.last(), rival.last(), exact.last(), moves.unit)
  prove every row in 0..height {
    every column in 0..width {
      (prices[row] - prices[height + column]) * change(rounded, rival, row, column)
        <= moves.unit * loss(exact, rounded, rival, row, column)
    }
  } by {
    neighbors_differ_by_a_unit(
      rival.at(row, column),
      rounded.at(row, column),
      exact.at(row, column),
      moves.unit,
    )
    spec move = moves.grid.at(row, column)
    spec shift = change(rounded, rival, row, column)
    prove moves.flow(row, height + column) == move, moves.flow(height + column, row) == -move
    prove if move > 0 and shift != 0 {
      moves.can_flip(row, height + column) and moves.net_cost(prices, row, height + column) >= 0
    }

    prove if move < 0 and shift != 0 {
      moves.can_flip(height + column, row) and moves.net_cost(prices, height + column, row) >= 0
    }

    prove loss(exact, rounded, rival, row, column) == (move + shift).abs() - move.abs()
    flip_costs_its_price(move, shift, prices[row] - prices[height + column], moves.unit)
  }

  adds_up_as_sums_of_zero(rounded)
  adds_up_as_sums_of_zero(rival)
  prove every row in 0..height {
    range_list(0, width).sum(column => change(rounded, rival, row, column)) == 0
  } by {
    prove range_list(0, width).sum(column => change(rounded, rival, row, column))
      == signed_across(rival, row, width) - signed_across(rounded, row, width)
  }

  prove every column in 0..width {
    range_list(0, height).sum(row => change(rounded, rival, row, column)) == 0
  } by {
    prove range_list(0, height).sum(row => change(rounded, rival, row, column))
      == signed_down(rival, column, height) - signed_down(rounded, column, height)
  }

  prices_cancel(
    height,
    width,
    line => prices.get(line) else 0,
    moves.unit,
    (row, column) => change(rounded, rival, row, column),
    (row, column) => loss(exact, rounded, rival, row, column),
  )
  prove range_list(0, height)
      .sum(row => range_list(0, width).sum(column => loss(exact, rounded, rival, row, column)))
    == distance(rival, exact) - distance(rounded, exact)
}

spec fn change(rounded: Grid, rival: Grid, row: Int, column: Int) -> Int {
  signed_at(rival, row, column) - signed_at(rounded, row, column)
}

// How much farther the rival's figure is from the true value.
spec fn loss(exact: Grid, rounded: Grid, rival: Grid, row: Int, column: Int) -> Int {
  (rival.at(row, column) - exact.at(row, column)).abs()
    - (rounded.at(row, column) - exact.at(row, column)).abs()
}

proof fn flip_costs_its_price(move: Int, shift: Int, price: Int, unit: Int) {
  require -unit < move < unit,
    -unit < move + shift < unit,
    shift == 0 or shift == unit or shift == -unit
  require if move > 0 and shift != 0 { unit - 2 * move + price >= 0 }
  require if move < 0 and shift != 0 { unit + 2 * move - price >= 0 }
  claim price * shift <= unit * ((move + shift).abs() - move.abs())
}

proof fn prices_cancel(
  height: Int,
  width: Int,
  price: fn(Int) -> Int,
  unit: Int,
  change: fn(Int, Int) -> Int,
  loss: fn(Int, Int) -> Int,
) {
  spec rows = range_list(0, height)
  spec columns = range_list(0, width)

  require unit > 0
  require every row in 0..height { columns.sum(column => change(row, column)) == 0 }
  require every column in 0..width { rows.sum(row => change(row, column)) == 0 }
  require every row in 0..height {
    every column in 0..width {
      (price(row) - price(height + column)) * change(row, column) <= unit * loss(row, column)
    }
  }

  claim rows.sum(row => columns.sum(column => loss(row, column))) >= 0

  prove every row in 0..height { columns.sum(column => price(row) * change(row, column)) == 0 } by {
    sum_scaled(
      columns,
      price(row),
      column => change(row, column),
      column => price(row) * change(row, column),
    )
  }

  prove every column in 0..width {
    rows.sum(row => price(height + column) * change(row, column)) == 0
  } by {
    sum_scaled(
      rows,
      price(height + column),
      row => change(row, column),
      row => price(height + column) * change(row, column),
    )
  }

  line_sums_cancel(
    height,
    width,
    (row, column) => price(row) * change(row, column),
    (row, column) => price(height + column) * change(row, column),
    (row, column) => unit * loss(row, column),
  )
  prove every row in 0..height {
    columns.sum(column => unit * loss(row, column))
      == unit * columns.sum(column => loss(row, column))
  } by {
    sum_scaled(columns, unit, column => loss(row, column), column => unit * loss(row, column))
  }

  sum_scaled(
    rows,
    unit,
    row => columns.sum(column => loss(row, column)),
    row => columns.sum(column => unit * loss(row, column)),
  )
}

proof fn line_sums_cancel(
  height: Int,
  width: Int,
  across: fn(Int, Int) -> Int,
  down: fn(Int, Int) -> Int,
  term: fn(Int, Int) -> Int,
) {
  spec rows = range_list(0, height)
  spec columns = range_list(0, width)

  require every row in 0..height { columns.sum(column => across(row, column)) == 0 }
  require every column in 0..width { rows.sum(row => down(row, column)) == 0 }
  require every row in 0..height {
    every column in 0..width { across(row, column) - down(row, column) <= term(row, column) }
  }

  claim rows.sum(row => columns.sum(column => term(row, column))) >= 0

  sum_by_rows_or_columns(
    rows,
    columns,
    (row, column) => down(row, column),
    row => columns.sum(column => down(row, column)),
    column => rows.sum(row => down(row, column)),
  )
  prove every row in 0..height {
    columns.sum(column => term(row, column)) + columns.sum(column => down(row, column)) >= 0
  } by {
    sum_le(columns, column => across(row, column), column => term(row, column) + down(row, column))
  }

  prove rows.sum(
    row => columns.sum(column => term(row, column)) + columns.sum(column => down(row, column))
  ) >= 0
}
