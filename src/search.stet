// Finds the cheapest chain of flips from a line with a surplus to a line with a shortfall, by
// Dijkstra's algorithm.
//
// That algorithm can't take negative costs, and a flip that undoes an earlier one has one. So each
// line has a price, and costs are counted net of the difference in price.
import ./money { Cents }
import ./moves { Moves }

// The cheapest known way to reach a line: `flips` flips, of which the last is from `previous`.
pub data Route { cost: Cents, flips: Int, previous: Int }

pub data Search {
  routes: List<Route?>,
  is_settled: List<Bool>,  // whether the flips from each line have been tried
  line: Int,               // the unsettled line with the cheapest route
}

pub fn net_cost(moves: Moves, prices: [Cents], from: Int, to: Int) -> Cents {
  moves.flip_cost(from, to) + prices[from] - prices[to]
}

// Searches from `start`, which has a surplus, until `line` is a line with a shortfall.
pub fn find_shortfall(moves: Moves, prices: [Cents], start: Int) -> Search {
  var search = Search.starting_at(start, moves.line_count())
  while moves.surpluses[search.line] >= 0 {
    search.settle(moves, prices)
    search.line =
      search.cheapest_unsettled(moves) else panic("a surplus always leads to a shortfall")
  }

  search
}

fn Search.starting_at(start: Int, line_count: Int) -> Search {
  var routes = List.filled<Route?>(line_count, none)
  routes[start] = Route { cost: 0, flips: 0, previous: start }
  Search { routes, is_settled: List.filled(line_count, false), line: start }
}

pub fn Search.route(self, line: Int) -> Route { @routes[line] else panic("the line was reached") }

// Tries each flip from the current line, and keeps those that make a route cheaper.
fn Search.settle(edit self, moves: Moves, prices: [Cents]) {
  here = @route(@line)
  @is_settled[@line] = true
  for next in 0..moves.line_count() {
    if @is_settled[next] or moves.flow(@line, next) <= 0 { continue }
    cost = here.cost + net_cost(moves, prices, @line, next)
    if @routes[next] is some(known) and known.cost <= cost { continue }
    @routes[next] = Route { cost, flips: here.flips + 1, previous: @line }
  }
}

// A tie goes to the line that's shortest of flow, which ends the search early in a table of many
// equal gifts. After that it goes to the first line, so the answer is the same on every run.
fn Search.cheapest_unsettled(self, moves: Moves) -> Int? {
  var cheapest: Int? = none, lowest: Cents = 0
  for line in 0..@routes.size {
    if @is_settled[line] { continue }
    route = @routes[line] else continue
    if cheapest is some(best)
        and (lowest, moves.surpluses[best]) <= (route.cost, moves.surpluses[line]) {
      continue
    }

    cheapest = line
    lowest = route.cost
  }

  cheapest
}
