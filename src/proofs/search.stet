part of search

// Each route is a flip longer than the route to a settled line, back to the empty one at `start`.
pub spec fn Search.is_tree(self, moves: Moves) -> Bool {
  count = moves.surpluses.size
  @routes.size == count
    and @is_settled.size == count
    and 0 <= @line < count
    and 0 <= @start < count
    and @routes[@line] is not none
    and (@routes[@start] is some(first) and first.flips == 0)
    and (every line in 0..count {
      if @is_settled[line] { @routes[line] is not none }
    })
    and every line in 0..count {
      if line != @start and @routes[line] is some(route) {
        0 <= route.previous < count
          and @is_settled[route.previous]
          and route.flips > 0
          and @routes[route.previous] is some(before)
          and route.flips == before.flips + 1
      }
    }
}

pub spec fn Search.is_reached(self, line: Int) -> Bool {
  0 <= line < @routes.size and @routes[line] is not none
}

pub spec fn Search.cost_to(self, line: Int) -> Int {
  if 0 <= line < @routes.size and @routes[line] is some(route) { route.cost } else { 0 }
}

// Each route ends in a flip that can be made, and its cost is that of its flips.
pub spec fn Search.has_true_costs(self, moves: Moves, prices: [Cents]) -> Bool {
  every line in 0..@routes.size {
    if line != @start and @routes[line] is some(route) {
      moves.can_flip(route.previous, line)
        and route.cost == @cost_to(route.previous) + moves.net_cost(prices, route.previous, line)
    }
  }
}

// If there's a flip from one line to the other, it can't make the route there any cheaper.
pub spec fn Search.has_tried(self, moves: Moves, prices: [Cents], from: Int, to: Int) -> Bool {
  if moves.can_flip(from, to) {
    @is_reached(to) and @cost_to(to) <= @cost_to(from) + moves.net_cost(prices, from, to)
  } else {
    true
  }
}

pub spec fn Search.has_tried_settled(self, moves: Moves, prices: [Cents]) -> Bool {
  every from in 0..@is_settled.size {
    every to in 0..@is_settled.size {
      if @is_settled[from] { @has_tried(moves, prices, from, to) }
    }
  }
}

// Lines are settled in order of cost, and `line` is the next.
pub spec fn Search.is_in_order(self) -> Bool {
  every line in 0..@is_settled.size {
    if @is_settled[line] {
      @cost_to(line) <= @cost_to(@line)
    } else {
      not @is_reached(line) or @cost_to(line) >= @cost_to(@line)
    }
  }
}

// What Dijkstra's algorithm keeps true between its steps.
pub spec fn Search.is_sound(self, moves: Moves, prices: [Cents]) -> Bool {
  @is_tree(moves)
    and (@line == @start or @is_settled[@start])
    and @has_true_costs(moves, prices)
    and @has_tried_settled(moves, prices)
    and @is_in_order()
}
