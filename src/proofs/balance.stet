part of balance

// Whatever flows out of one line flows into another.
proof fn no_surplus_means_no_shortfall(moves: Moves) {
  require every surplus in moves.surpluses { surplus <= 0 }
  claim moves.lines.add_up(moves.grid)

  lines.weigh_by_lines_or_figures(
    moves.lines,
    moves.grid,
    _ => -1,
    line => -moves.lines.surplus(moves.grid, line),
    (_, _) => 0,
  )
  sums.no_term_is_negative(moves.surpluses.size, line => -moves.lines.surplus(moves.grid, line))
}

// The flips on the route to `end` can be made, and have no net cost. It's simpler to say so of
// every settled line with fewer flips than `end`, which takes in those on its route.
spec fn is_free(found: Search, moves: Moves, prices: [Cents], end: Int) -> Bool {
  found.is_settled.size == found.routes.size
    and 0 <= end < found.routes.size
    and found.routes[end] is some(last)
    and every line in 0..found.routes.size {
      if line != found.start
          and found.routes[line] is some(route)
          and (line == end or (found.is_settled[line] and route.flips < last.flips)) {
        moves.can_flip(route.previous, line) and moves.net_cost(prices, route.previous, line) == 0
      }
    }
}

// A line's price is only lowered once it has no shortfall. Every route ends at a line that still
// has one, which keeps the prices from drifting.
spec fn are_anchored(prices: [Cents], moves: Moves) -> Bool {
  search.are_bounded(prices)
    and prices.size == moves.surpluses.size
    and every line in 0..prices.size {
      if moves.surpluses[line] < 0 { prices[line] == 0 }
    }
}
