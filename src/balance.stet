// Rounds a grid whose rows and columns each add up to zero, so that they still do, and so that the
// figures move as little as they can.
//
// This is a minimum-cost flow, found by successive shortest paths. It starts from each figure's
// nearest multiple, and then carries one unit of surplus at a time to a line with a shortfall.
import ./grid { Grid }
import ./money { Cents, Unit }
import ./moves { Moves }
import ./search { Search }

// The prices are such that no flip has a negative net cost.
pub data Balance { moves: Moves, prices: List<Cents> }

pub fn balance(exact: Grid, unit: Unit) -> Balance {
  var moves = Moves.to_nearest(exact, unit)
  var prices = List.filled<Cents>(moves.line_count(), 0)
  for line in 0..prices.size {
    while moves.surpluses[line] > 0 {
      found = search.find_shortfall(moves, prices, line)
      prices = repriced(prices, found)
      flip_along_route(edit moves, found)
    }
  }

  Balance { moves, prices }
}

// Lowers the prices of the settled lines until the route that was found has no net cost. Then
// undoing its flips has none either, so no net cost becomes negative.
fn repriced(prices: [Cents], found: Search) -> List<Cents> {
  whole_cost = found.route(found.line).cost
  List.filled_by(prices.size, line => {
    if found.is_settled[line] {
      prices[line] + found.route(line).cost - whole_cost
    } else {
      prices[line]
    }
  })
}

fn flip_along_route(edit moves: Moves, found: Search) {
  var line = found.line
  while found.route(line).flips > 0 {
    previous = found.route(line).previous
    moves.flip(previous, line)
    line = previous
  }
}
