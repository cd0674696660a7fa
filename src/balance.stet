// Rounds a grid whose rows and columns each add up to zero, so that they still do, and so that the
// figures move as little as they can.
//
// This is a minimum-cost flow, found by successive shortest paths. It starts from each figure's
// nearest multiple, and then carries one unit of surplus at a time to a line with a shortfall.
import ./grid
import ./money { Cents }
import ./moves { Moves, passed_a_unit }
import ./search { Search }

part proofs/balance

pub fn balance(edit moves: Moves) {
  claim moves.exact == old moves.exact, moves.unit == old moves.unit
  claim moves.grid.lines_sum_to_zero()

  var prices = List.filled<Cents>(moves.line_count(), 0)
  for line in 0..moves.line_count() {
    invariant moves.exact == old moves.exact, moves.unit == old moves.unit
    invariant every done in 0..line { moves.surpluses[done] <= 0 }

    while moves.surpluses[line] > 0 {
      invariant moves.exact == old moves.exact, moves.unit == old moves.unit
      invariant every done in 0..line { moves.surpluses[done] <= 0 }

      found = search.find_shortfall(moves, prices, line)
      prove moves.surpluses[found.line] <= -moves.unit
      prices = repriced(prices, found)
      flip_along_route(edit moves, found)
    }
  }

  proof no_surplus_means_no_shortfall(moves)
}

// Lowers the prices of the settled lines until the route that was found has no net cost. Then
// undoing its flips has none either, so no net cost becomes negative.
fn repriced(prices: [Cents], found: Search) -> List<Cents> {
  whole_cost = found.route(found.line).cost
  List.filled_by(prices.size, line => {
    if found.is_settled[line] {
      prices[line] + found.route(line).cost - whole_cost
    } else {
      prices[line]
    }
  })
}

fn flip_along_route(edit moves: Moves, found: Search) {
  proved require found.is_tree(moves)
  claim moves.exact == old moves.exact, moves.unit == old moves.unit
  claim passed_a_unit(old moves, moves, found.start, found.line)

  var line = found.line
  while found.route(line).flips > 0 {
    invariant moves.exact == old moves.exact, moves.unit == old moves.unit
    invariant 0 <= line < found.routes.size, found.routes[line] is not none
    invariant passed_a_unit(old moves, moves, line, found.line)

    previous = found.route(line).previous
    moves.flip(previous, line)
    line = previous
  }
}
