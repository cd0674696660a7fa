part of search

// Each route is a flip longer than the route to a settled line, back to the empty one at `start`.
pub spec fn Search.is_tree(self, moves: Moves) -> Bool {
  count = moves.surpluses.size
  @routes.size == count
    and @is_settled.size == count
    and 0 <= @line < count
    and 0 <= @start < count
    and @routes[@line] is not none
    and (@routes[@start] is some(first) and first.flips == 0)
    and (every line in 0..count {
      if @is_settled[line] { @routes[line] is not none }
    })
    and every line in 0..count {
      if line != @start and @routes[line] is some(route) {
        0 <= route.previous < count
          and @is_settled[route.previous]
          and route.flips > 0
          and @routes[route.previous] is some(before)
          and route.flips == before.flips + 1
      }
    }
}

pub spec fn Search.is_reached(self, line: Int) -> Bool {
  0 <= line < @routes.size and @routes[line] is not none
}

pub spec fn Search.cost_to(self, line: Int) -> Int {
  if 0 <= line < @routes.size and @routes[line] is some(route) { route.cost } else { 0 }
}

// Each route ends in a flip that can be made, and its cost is that of its flips.
pub spec fn Search.has_true_costs(self, moves: Moves, prices: [Cents]) -> Bool {
  every line in 0..@routes.size {
    if line != @start and @routes[line] is some(route) {
      moves.can_flip(route.previous, line)
        and route.cost == @cost_to(route.previous) + moves.net_cost(prices, route.previous, line)
    }
  }
}

// If there's a flip from one line to the other, it can't make the route there any cheaper.
pub spec fn Search.has_tried(self, moves: Moves, prices: [Cents], from: Int, to: Int) -> Bool {
  if moves.can_flip(from, to) {
    @is_reached(to) and @cost_to(to) <= @cost_to(from) + moves.net_cost(prices, from, to)
  } else {
    true
  }
}

pub spec fn Search.has_tried_settled(self, moves: Moves, prices: [Cents]) -> Bool {
  every from in 0..@is_settled.size {
    every to in 0..@is_settled.size {
      if @is_settled[from] { @has_tried(moves, prices, from, to) }
    }
  }
}

// Lines are settled in order of cost, and `line` is the next.
pub spec fn Search.is_in_order(self) -> Bool {
  every line in 0..@is_settled.size {
    if @is_settled[line] {
      @cost_to(line) <= @cost_to(@line)
    } else {
      not @is_reached(line) or @cost_to(line) >= @cost_to(@line)
    }
  }
}

// Every line that's reached but not settled, other than `current`, is queued at the cost of its
// route. Any other entry is for a route that was no cheaper.
spec fn Search.has_queued(self, waiting: Queue, current: Int) -> Bool {
  (every entry in waiting.entries() {
    @is_reached(entry.line) and entry.cost >= @cost_to(entry.line)
  })
    and every line in 0..@is_settled.size {
      if @is_reached(line) and not @is_settled[line] and line != current {
        any entry in waiting.entries() { entry.line == line and entry.cost == @cost_to(line) }
      }
    }
}

// What Dijkstra's algorithm keeps true between its steps.
pub spec fn Search.is_sound(self, moves: Moves, prices: [Cents]) -> Bool {
  @is_tree(moves)
    and (@line == @start or @is_settled[@start])
    and @has_true_costs(moves, prices)
    and @has_tried_settled(moves, prices)
    and @is_in_order()
}

// No route has more flips than there are settled lines, and each flip's cost has 64 bits.
pub spec fn Search.is_bounded(self, prices: [Cents]) -> Bool {
  prices.size == @routes.size and 0 <= @start < prices.size and every line in 0..@routes.size {
    if @routes[line] is some(route) {
      0 <= route.flips <= @is_settled.count(is_settled => is_settled)
        and -route.flips * (1 << 63)
          <= route.cost + prices[line] - prices[@start]
          <= route.flips * (1 << 63)
    }
  }
}

// Far enough inside 128 bits that no cost overflows.
pub spec fn are_bounded(prices: [Cents]) -> Bool {
  every price in prices { -(1 << 121) <= price <= 1 << 121 }
}

pub spec fn Search.has_settled_no_shortfall(self, moves: Moves) -> Bool {
  @is_settled.size == moves.surpluses.size and every line in 0..@is_settled.size {
    if @is_settled[line] { moves.surpluses[line] >= 0 }
  }
}

// This is why a rounding always exists. If no flip leads out of a set of lines, then nothing flows
// out of it but the pinned figure's move, which is less than a unit. Its surpluses sum to no more
// than that, and each is a multiple of the unit. So if it has no shortfall, it has no surplus
// either.
proof fn closed_set_has_no_surplus(moves: Moves, is_inside: [Bool]) {
  spec height = moves.grid.height
  spec width = moves.grid.width
  spec columns = range_list(0, width)
  spec slack = moves.unit - 1

  require is_inside.size == moves.surpluses.size
  require every line in 0..is_inside.size {
    if is_inside[line] { moves.surpluses[line] >= 0 }
  }

  require every from in 0..is_inside.size {
    every to in 0..is_inside.size {
      if is_inside[from] and moves.can_flip(from, to) { is_inside[to] }
    }
  }

  claim every line in 0..is_inside.size {
    if is_inside[line] { moves.surpluses[line] == 0 }
  }

  prove every row in 0..height {
    every column in 0..width {
      leaving(moves, is_inside, row, column) <= if_last(column, width, if_last(row, height, slack))
    }
  } by {
    spec source = moves.lines.source_of(row, column)
    spec target = moves.lines.target_of(row, column)
    spec is_pinned = row == height - 1 and column == width - 1
    lines.flow_of_figure(moves.lines, moves.grid, row, column)
    grand_total_is_pinned(moves, row, column)
    prove moves.can_flip(source, target) == (moves.grid.at(row, column) > 0 and not is_pinned)
    prove moves.can_flip(target, source) == (moves.grid.at(row, column) < 0 and not is_pinned)
  }

  prove every row in 0..height {
    columns.sum(column => leaving(moves, is_inside, row, column)) <= if_last(row, height, slack)
  } by {
    sums.sum_within_slack(
      width,
      if_last(row, height, slack),
      column => leaving(moves, is_inside, row, column),
    )
  }

  sums.sum_within_slack(
    height,
    slack,
    row => columns.sum(column => leaving(moves, is_inside, row, column)),
  )
  lines.weigh_by_lines_or_figures(
    moves.lines,
    moves.grid,
    line => counted(is_inside, line, 1),
    line => counted(is_inside, line, moves.lines.surplus(moves.grid, line)),
    (row, column) => leaving(moves, is_inside, row, column),
  )
  sums.no_term_is_negative(
    is_inside.size,
    line => counted(is_inside, line, moves.lines.surplus(moves.grid, line)),
  )
  prove every line in 0..is_inside.size {
    counted(is_inside, line, moves.lines.surplus(moves.grid, line)) <= slack
  }
}

// How much of a figure's move flows out of the set.
spec fn leaving(moves: Moves, is_inside: [Bool], row: Int, column: Int) -> Int {
  counted(is_inside, moves.lines.source_of(row, column), moves.grid.at(row, column))
    - counted(is_inside, moves.lines.target_of(row, column), moves.grid.at(row, column))
}

spec fn counted(is_inside: [Bool], line: Int, amount: Int) -> Int {
  if 0 <= line < is_inside.size and is_inside[line] { amount } else { 0 }
}

proof fn some_line_is_left(search: Search, moves: Moves, prices: [Cents]) {
  require search.is_sound(moves, prices), search.has_settled_no_shortfall(moves)
  require search.is_settled[search.start], moves.surpluses[search.start] > 0
  claim any line in 0..search.routes.size {
    search.is_reached(line) and not search.is_settled[line]
  }

  if every line in 0..search.routes.size {
    if search.is_reached(line) { search.is_settled[line] }
  } {
    closed_set_has_no_surplus(moves, search.is_settled)
  }
}
