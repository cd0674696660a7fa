part of balance

proof fn no_term_is_negative(count: Int, term: fn(Int) -> Int) {
  require every at in 0..count { term(at) >= 0 }
  claim range_list(0, count).sum(term) >= 0
  claim every at in 0..count { term(at) <= range_list(0, count).sum(term) }
  decreases count

  if count > 0 { no_term_is_negative(count - 1, term) }
}

// Whatever flows out of one line flows into another.
proof fn no_surplus_means_no_shortfall(moves: Moves) {
  require every surplus in moves.surpluses { surplus <= 0 }
  claim moves.grid.lines_sum_to_zero()

  spec height = moves.grid.height
  spec width = moves.grid.width
  grid.totals_agree(moves.grid)
  no_term_is_negative(height, row => -moves.grid.sum_across(row, width))
  no_term_is_negative(width, column => moves.grid.sum_down(column, height))
}

// The flips on the route to `end` can be made, and have no net cost. It's simpler to say so of
// every settled line with fewer flips than `end`, which takes in those on its route.
spec fn is_free(found: Search, moves: Moves, prices: [Cents], end: Int) -> Bool {
  found.is_settled.size == found.routes.size
    and 0 <= end < found.routes.size
    and found.routes[end] is some(last)
    and every line in 0..found.routes.size {
      if line != found.start
          and found.routes[line] is some(route)
          and (line == end or (found.is_settled[line] and route.flips < last.flips)) {
        moves.can_flip(route.previous, line) and moves.net_cost(prices, route.previous, line) == 0
      }
    }
}
