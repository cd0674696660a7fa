// Finds the cheapest chain of flips from a line with a surplus to a line with a shortfall, by
// Dijkstra's algorithm.
//
// That algorithm can't take negative costs, and a flip that undoes an earlier one has one. So each
// line has a price, and costs are counted net of the difference in price.
import ./lines
import ./money { Cents }
import ./moves { Moves, grand_total_is_pinned }
import ./proofs/sums { if_last }
import ./queue { Entry, Queue }

part proofs/search

// The cheapest known way to reach a line: `flips` flips, of which the last is from `previous`.
pub data Route { cost: Cents, flips: Int, previous: Int }

pub data Search {
  start: Int,
  routes: List<Route?>,
  is_settled: List<Bool>,  // whether the flips from each line have been tried
  line: Int,               // the unsettled line with the cheapest route
}

// Searches from `start`, which has a surplus, until `line` is a line with a shortfall.
pub fn find_shortfall(moves: Moves, prices: [Cents], start: Int) -> Search {
  proved require 0 <= start < moves.surpluses.size, moves.is_priced_by(prices)
  proved require moves.surpluses[start] > 0, are_bounded(prices)
  claim never panics
  claim terminates
  claim result.is_bounded(prices), result.has_settled_no_shortfall(moves)
  claim result.start == start, result.is_sound(moves, prices), moves.surpluses[result.line] < 0

  var search = Search.starting_at(start, moves.line_count()), waiting = Queue()
  while moves.surpluses[search.line] >= 0 {
    invariant search.start == start, search.is_sound(moves, prices)
    invariant search.is_bounded(prices),
      search.has_settled_no_shortfall(moves),
      not search.is_settled[search.line]
    invariant search.has_queued(waiting, search.line)
    decreases search.is_settled.count(is_settled => not is_settled)

    search.settle(moves, prices, edit waiting)
    prove any line in 0..search.routes.size {
      search.is_reached(line) and not search.is_settled[line]
    } by {
      some_line_is_left(search, moves, prices)
    }

    search.line =
      search.cheapest_unsettled(edit waiting) else panic("a surplus always leads to a shortfall")
  }

  search
}

fn Search.starting_at(start: Int, line_count: Int) -> Search {
  var routes = List.filled<Route?>(line_count, none)
  routes[start] = Route { cost: 0, flips: 0, previous: start }
  Search { start, routes, is_settled: List.filled(line_count, false), line: start }
}

pub fn Search.route(self, line: Int) -> Route { @routes[line] else panic("the line was reached") }

// Tries each flip from the current line, and keeps those that make a route cheaper.
fn Search.settle(edit self, moves: Moves, prices: [Cents], edit waiting: Queue) {
  proved require @is_sound(moves, prices), moves.is_priced_by(prices)
  proved require @is_bounded(prices), are_bounded(prices), not @is_settled[@line]
  proved require @has_queued(waiting, @line)
  claim never panics
  claim @has_queued(waiting, @line), @line == old @line
  claim @is_bounded(prices), @is_settled == (old @is_settled).with_item_at(old @line, true)
  claim @is_sound(moves, prices), @start == old @start, @is_settled[@start]

  here = @route(@line)
  @is_settled[@line] = true
  outflows = moves.outflows[@line]
  for at, flow in outflows {
    // The search stays sound, except that the flips from this line are only tried up to `at`.
    invariant @is_tree(moves), @is_settled[@line], @is_settled[@start], @routes[@line] == here
    invariant @has_true_costs(moves, prices), @is_in_order(), @is_bounded(prices)
    invariant @has_queued(waiting, @line)
    invariant every from in 0..@is_settled.size {
      every to in 0..@is_settled.size {
        if @is_settled[from]
            and (from != @line or any earlier in 0..at { outflows[earlier].to == to }) {
          @has_tried(moves, prices, from, to)
        }
      }
    }

    next = flow.to
    if @is_settled[next] or moves.is_pinned(@line, next) { continue }
    cost = here.cost + moves.flip_cost(flow.amount) + prices[@line] - prices[next]
    if @routes[next] is some(known) and known.cost <= cost { continue }
    @routes[next] = Route { cost, flips: here.flips + 1, previous: @line }
    waiting.push(Entry { cost, surplus: moves.surpluses[next], line: next })
  }
}

// A line is queued again whenever its route gets cheaper, so its earlier entries are passed over.
fn Search.cheapest_unsettled(self, edit waiting: Queue) -> Int? {
  proved require @is_settled.size == @routes.size, @has_queued(waiting, @line)
  proved require 0 <= @line < @is_settled.size, @is_settled[@line]
  claim never panics
  claim terminates
  claim if result is some(line) {
    @is_reached(line) and not @is_settled[line] and @has_queued(waiting, line)
  }

  claim every other in 0..@routes.size {
    if @is_reached(other) and not @is_settled[other] {
      result is some(line) and @cost_to(line) <= @cost_to(other)
    }
  }

  loop {
    invariant @has_queued(waiting, @line)
    decreases waiting.entries().size

    entry = try waiting.pop()
    if not @is_settled[entry.line] { return entry.line }
  }
}
