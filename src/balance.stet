// Rounds a grid whose lines all add up, so that they still do, and so that the figures move as
// little as they can.
//
// This is a minimum-cost flow, found by successive shortest paths. It starts from each figure's
// nearest multiple, and then carries one unit of surplus at a time to a line with a shortfall.
import ./lines
import ./money { Cents }
import ./moves { Moves, passed_a_unit }
import ./proofs/sums
import ./search { Search }

part proofs/balance

// Returns the prices that show that no other balanced rounding is closer.
pub fn balance(edit moves: Moves) -> ProofOnly<List<Cents>> {
  proved require moves.are_nearest()
  claim never panics
  claim terminates
  claim moves.exact == old moves.exact, moves.unit == old moves.unit, moves.lines == old moves.lines
  claim moves.lines.add_up(moves.grid), moves.is_priced_by(result)

  var prices = List.filled<Cents>(moves.line_count(), 0)
  for line in 0..moves.line_count() {
    invariant moves.is_priced_by(prices), are_anchored(prices, moves)

    // A line that's been dealt with never gets a surplus again.
    invariant every done in 0..line { moves.surpluses[done] <= 0 }

    while moves.surpluses[line] > 0 {
      // Each route takes a unit of surplus away, and leaves no flip with a negative net cost.
      invariant moves.is_priced_by(prices), are_anchored(prices, moves)
      decreases moves.surpluses[line]

      found = search.find_shortfall(moves, prices, line)
      prove moves.surpluses[found.line] <= -moves.unit, moves.surpluses[line] >= moves.unit
      prices = repriced(prices, found, proof_only(moves))
      flip_along_route(edit moves, found, proof_only(prices))
    }
  }

  proof no_surplus_means_no_shortfall(moves)
  proof_only(prices)
}

// Lowers the prices of the settled lines until the route that was found has no net cost. Then
// undoing its flips has none either, so no net cost becomes negative.
fn repriced(prices: [Cents], found: Search, _moves: ProofOnly<Moves>) -> List<Cents> {
  proved require found.is_sound(_moves, prices), _moves.is_priced_by(prices)
  proved require found.is_bounded(prices), found.has_settled_no_shortfall(_moves)
  proved require are_anchored(prices, _moves), _moves.surpluses[found.line] < 0
  claim never panics
  claim are_anchored(result, _moves)
  claim _moves.is_priced_by(result), is_free(found, _moves, result, found.line)

  whole_cost = found.route(found.line).cost
  List.filled_by(prices.size, line => {
    if found.is_settled[line] {
      prices[line] + found.route(line).cost - whole_cost
    } else {
      prices[line]
    }
  })
}

fn flip_along_route(edit moves: Moves, found: Search, _prices: ProofOnly<List<Cents>>) {
  proved require found.is_tree(moves),
    moves.is_priced_by(_prices),
    is_free(found, moves, _prices, found.line)
  claim never panics
  claim terminates
  claim moves.exact == old moves.exact, moves.unit == old moves.unit, moves.lines == old moves.lines
  claim passed_a_unit(old moves, moves, found.start, found.line), moves.is_priced_by(_prices)

  var line = found.line
  while found.route(line).flips > 0 {
    // The route is flipped from its end backward, so the surplus so far has come from `line`.
    invariant passed_a_unit(old moves, moves, line, found.line)
    invariant moves.is_priced_by(_prices), is_free(found, moves, _prices, line)
    decreases found.route(line).flips

    previous = found.route(line).previous
    moves.flip(previous, line)
    line = previous
  }
}
