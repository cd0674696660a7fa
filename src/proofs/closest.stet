// Why a rounding whose moves have prices is the closest one.
part of rounding

// Two neighboring multiples of one figure are the same, or a unit apart.
proof fn neighbors_differ_by_a_unit(a: Int, b: Int, exact: Int, unit: Int) {
  require money.is_neighbor(a, exact, unit), money.is_neighbor(b, exact, unit)
  claim a == b or a == b + unit or a == b - unit
}

proof fn only_one_is_nearest(a: Int, b: Int, exact: Int, unit: Int) {
  require money.is_nearest(a, exact, unit), money.is_nearest(b, exact, unit)
  claim a == b
}

// A rival has the same grand total, so it differs from the rounding by some flips, and each of
// those costs at least the difference between its lines' prices. Both tables add up, so each line
// has as many flips in as out, and the prices cancel.
proof fn no_rival_is_closer(
  exact: Grid,
  rounded: Grid,
  rival: Grid,
  moves: Moves,
  prices: [Cents],
) {
  spec height = exact.height
  spec width = exact.width

  require is_rounding(rounded, exact, moves.lines.outline, moves.unit),
    is_rounding(rival, exact, moves.lines.outline, moves.unit)
  require moves.grid.height == height, moves.grid.width == width, moves.is_priced_by(prices)
  require exact.has_room()
  require every row in 0..height {
    every column in 0..width {
      moves.grid.at(row, column) == signed_at(rounded, row, column) - signed_at(exact, row, column)
    }
  }

  claim distance(rounded, exact) <= distance(rival, exact)

  only_one_is_nearest(rounded.last(), rival.last(), exact.last(), moves.unit)
  prove every row in 0..height {
    every column in 0..width {
      toll(moves.lines, prices, rival, row, column)
          - toll(moves.lines, prices, rounded, row, column)
        <= moves.unit * loss(exact, rounded, rival, row, column)
    }
  } by {
    neighbors_differ_by_a_unit(
      rival.at(row, column),
      rounded.at(row, column),
      exact.at(row, column),
      moves.unit,
    )
    spec move = moves.grid.at(row, column)
    spec shift = change(rounded, rival, row, column)
    spec source = moves.lines.source_of(row, column)
    spec target = moves.lines.target_of(row, column)
    lines.flow_of_figure(moves.lines, moves.grid, row, column)
    grand_total_is_pinned(moves, row, column)
    prove if move > 0 and shift != 0 {
      moves.can_flip(source, target) and moves.net_cost(prices, source, target) >= 0
    }

    prove if move < 0 and shift != 0 {
      moves.can_flip(target, source) and moves.net_cost(prices, target, source) >= 0
    }

    prove loss(exact, rounded, rival, row, column) == (move + shift).abs() - move.abs()
    flip_costs_its_price(move, shift, prices[source] - prices[target], moves.unit)
    prove toll(moves.lines, prices, rival, row, column)
        - toll(moves.lines, prices, rounded, row, column)
      == (prices[source] - prices[target]) * shift
  }

  prices_cancel(moves.lines, prices, rounded)
  prices_cancel(moves.lines, prices, rival)
  tolls_are_paid(
    height,
    width,
    moves.unit,
    (row, column) => toll(moves.lines, prices, rounded, row, column),
    (row, column) => toll(moves.lines, prices, rival, row, column),
    (row, column) => loss(exact, rounded, rival, row, column),
  )
  prove range_list(0, height)
      .sum(row => range_list(0, width).sum(column => loss(exact, rounded, rival, row, column)))
    == distance(rival, exact) - distance(rounded, exact)
}

spec fn change(rounded: Grid, rival: Grid, row: Int, column: Int) -> Int {
  signed_at(rival, row, column) - signed_at(rounded, row, column)
}

// How much farther the rival's figure is from the true value.
spec fn loss(exact: Grid, rounded: Grid, rival: Grid, row: Int, column: Int) -> Int {
  (rival.at(row, column) - exact.at(row, column)).abs()
    - (rounded.at(row, column) - exact.at(row, column)).abs()
}

proof fn flip_costs_its_price(move: Int, shift: Int, price: Int, unit: Int) {
  require -unit < move < unit,
    -unit < move + shift < unit,
    shift == 0 or shift == unit or shift == -unit
  require if move > 0 and shift != 0 { unit - 2 * move + price >= 0 }
  require if move < 0 and shift != 0 { unit + 2 * move - price >= 0 }
  claim price * shift <= unit * ((move + shift).abs() - move.abs())
}

// A figure, times the difference between its lines' prices.
spec fn toll(network: Lines, prices: [Cents], table: Grid, row: Int, column: Int) -> Int {
  (source, target) = (network.source_of(row, column), network.target_of(row, column))
  ((prices.get(source) else 0) - (prices.get(target) else 0)) * signed_at(table, row, column)
}

proof fn prices_cancel(network: Lines, prices: [Cents], table: Grid) {
  require network.fit(table), network.outline.adds_up(table), table.is_within(1 << 121)
  claim range_list(0, table.height).sum(
    row => range_list(0, table.width).sum(column => toll(network, prices, table, row, column))
  ) == 0

  spec signed = with_totals_negated(table)
  negating_totals_keeps_sums(network, signed, table)
  lines.weigh_by_lines_or_figures(
    network,
    signed,
    line => prices.get(line) else 0,
    _ => 0,
    (row, column) => toll(network, prices, table, row, column),
  )
}

proof fn tolls_are_paid(
  height: Int,
  width: Int,
  unit: Int,
  before: fn(Int, Int) -> Int,
  after: fn(Int, Int) -> Int,
  loss: fn(Int, Int) -> Int,
) {
  spec rows = range_list(0, height)
  spec columns = range_list(0, width)

  require unit > 0
  require rows.sum(row => columns.sum(column => before(row, column))) == 0
  require rows.sum(row => columns.sum(column => after(row, column))) == 0
  require every row in 0..height {
    every column in 0..width {
      after(row, column) - before(row, column) <= unit * loss(row, column)
    }
  }

  claim rows.sum(row => columns.sum(column => loss(row, column))) >= 0

  prove every row in 0..height {
    columns.sum(column => after(row, column)) - columns.sum(column => before(row, column))
      <= unit * columns.sum(column => loss(row, column))
  } by {
    sum_le(
      columns,
      column => after(row, column) - before(row, column),
      column => unit * loss(row, column),
    )
  }

  sum_le(
    rows,
    row => columns.sum(column => after(row, column)) - columns.sum(column => before(row, column)),
    row => unit * columns.sum(column => loss(row, column)),
  )
  sum_scaled(
    rows,
    unit,
    row => columns.sum(column => loss(row, column)),
    row => unit * columns.sum(column => loss(row, column)),
  )
}
