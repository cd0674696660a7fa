// Finds the cheapest chain of flips from a line with a surplus to a line with a shortfall, by
// Dijkstra's algorithm.
//
// That algorithm can't take negative costs, and a flip that undoes an earlier one has one. So each
// line has a price, and costs are counted net of the difference in price.
import ./money { Cents }
import ./moves { Moves }

// The cheapest known way to reach a line: `flips` flips, of which the last is from `previous`.
pub data Route { cost: Cents, flips: Int, previous: Int }

pub data Search {
  start: Int,
  routes: List<Route?>,
  is_settled: List<Bool>,  // whether the flips from each line have been tried
  line: Int,               // the unsettled line with the cheapest route
}

// Each route is a flip longer than the route to a settled line, back to the empty one at `start`.
pub spec fn Search.is_tree(self, moves: Moves) -> Bool {
  count = moves.surpluses.size
  @routes.size == count
    and @is_settled.size == count
    and 0 <= @line < count
    and 0 <= @start < count
    and @routes[@line] is not none
    and (@routes[@start] is some(first) and first.flips == 0)
    and (every line in 0..count {
      if @is_settled[line] { @routes[line] is not none }
    })
    and every line in 0..count {
      if line != @start and @routes[line] is some(route) {
        0 <= route.previous < count
          and @is_settled[route.previous]
          and route.flips > 0
          and @routes[route.previous] is some(before)
          and route.flips == before.flips + 1
      }
    }
}

pub fn net_cost(moves: Moves, prices: [Cents], from: Int, to: Int) -> Cents {
  moves.flip_cost(from, to) + prices[from] - prices[to]
}

// Searches from `start`, which has a surplus, until `line` is a line with a shortfall.
pub fn find_shortfall(moves: Moves, prices: [Cents], start: Int) -> Search {
  proved require 0 <= start < moves.surpluses.size
  claim result.start == start, result.is_tree(moves), moves.surpluses[result.line] < 0

  var search = Search.starting_at(start, moves.line_count())
  while moves.surpluses[search.line] >= 0 {
    invariant search.start == start, search.is_tree(moves)
    invariant search.line == start or search.is_settled[start]

    search.settle(moves, prices)
    search.line =
      search.cheapest_unsettled(moves) else panic("a surplus always leads to a shortfall")
  }

  search
}

fn Search.starting_at(start: Int, line_count: Int) -> Search {
  var routes = List.filled<Route?>(line_count, none)
  routes[start] = Route { cost: 0, flips: 0, previous: start }
  Search { start, routes, is_settled: List.filled(line_count, false), line: start }
}

pub fn Search.route(self, line: Int) -> Route { @routes[line] else panic("the line was reached") }

// Tries each flip from the current line, and keeps those that make a route cheaper.
fn Search.settle(edit self, moves: Moves, prices: [Cents]) {
  proved require @is_tree(moves), @line == @start or @is_settled[@start]
  claim @is_tree(moves), @start == old @start, @is_settled[@start]

  here = @route(@line)
  @is_settled[@line] = true
  for next in 0..moves.line_count() {
    invariant @is_tree(moves), @is_settled[@line], @is_settled[@start], @routes[@line] == here

    if @is_settled[next] or moves.flow(@line, next) <= 0 { continue }
    cost = here.cost + net_cost(moves, prices, @line, next)
    if @routes[next] is some(known) and known.cost <= cost { continue }
    @routes[next] = Route { cost, flips: here.flips + 1, previous: @line }
  }
}

// A tie goes to the line that's shortest of flow, which ends the search early in a table of many
// equal gifts. After that it goes to the first line, so the answer is the same on every run.
fn Search.cheapest_unsettled(self, moves: Moves) -> Int? {
  claim if result is some(line) { 0 <= line < @routes.size and @routes[line] is not none }

  var cheapest: Int? = none, lowest: Cents = 0
  for line in 0..@routes.size {
    invariant if cheapest is some(best) { 0 <= best < line and @routes[best] is not none }

    if @is_settled[line] { continue }
    route = @routes[line] else continue
    if cheapest is some(best)
        and (lowest, moves.surpluses[best]) <= (route.cost, moves.surpluses[line]) {
      continue
    }

    cheapest = line
    lowest = route.cost
  }

  cheapest
}
