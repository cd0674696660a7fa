// Rounds a whole table together. A table here is a grid whose last row and column are its totals,
// and whose outline says which rows are subtotals.
import ./balance
import ./grid { Grid }
import ./lines { Lines }
import ./money { Cents, Unit }
import ./moves { Moves, grand_total_is_pinned }
import ./outline { Outline }

part proofs/rounding, proofs/closest

// The rules: the table adds up, the grand total is on its nearest multiple, and each figure is on
// the multiple just above or below it.
pub spec fn is_rounding(rounded: Grid, exact: Grid, outline: Outline, unit: Int) -> Bool {
  rounded.height == exact.height
    and rounded.width == exact.width
    and outline.adds_up(rounded)
    and money.is_nearest(rounded.last(), exact.last(), unit)
    and every row in 0..exact.height {
      every column in 0..exact.width {
        money.is_neighbor(rounded.at(row, column), exact.at(row, column), unit)
      }
    }
}

// No multiple at all would make a truer headline.
pub proof fn grand_total_is_truest(
  rounded: Grid,
  exact: Grid,
  outline: Outline,
  unit: Int,
  multiple: Int,
) {
  require is_rounding(rounded, exact, outline, unit), multiple % unit == 0
  claim (rounded.last() - exact.last()).abs() <= (multiple - exact.last()).abs()
}

// How far the figures moved in all, subtotals and totals included.
pub spec fn distance(rounded: Grid, exact: Grid) -> Int {
  range_list(0, exact.height).sum(row => {
    range_list(0, exact.width)
      .sum(column => (rounded.at(row, column) - exact.at(row, column)).abs())
  })
}

pub fn round_table(exact: Grid, outline: Outline, unit: Unit) -> Grid {
  proved require outline.adds_up(exact), exact.has_room()
  claim never panics
  claim terminates
  claim is_rounding(result, exact, outline, unit)
  claim every rival: Grid {
    if is_rounding(rival, exact, outline, unit) {
      distance(result, exact) <= distance(rival, exact)
    }
  }

  // A round figure is never changed, so a class that gave nothing is never shown as giving.
  claim every row in 0..exact.height {
    every column in 0..exact.width {
      if exact.at(row, column) % unit == 0 { result.at(row, column) == exact.at(row, column) }
    }
  }

  // A gift is never shown as a loss.
  claim every row in 0..exact.height {
    every column in 0..exact.width {
      if exact.at(row, column) >= 0 { result.at(row, column) >= 0 }
    }
  }

  signed = with_totals_negated(exact)
  network = Lines(outline, exact.width)
  proof negating_totals_keeps_sums(network, signed, exact)
  var moves = Moves.to_nearest(signed, network, unit)
  _prices = balance.balance(edit moves)
  signed_result = signed.plus(moves.grid)
  rounded = with_totals_negated(signed_result)
  proof lines.surpluses_add(network, signed, moves.grid, signed_result)
  proof negating_totals_keeps_sums(network, signed_result, rounded)
  prove every row in 0..exact.height {
    every column in 0..exact.width {
      money.is_neighbor(rounded.at(row, column), exact.at(row, column), unit)
    }
  } by {
    negated_neighbor(signed_result.at(row, column), signed.at(row, column), unit)
  }

  prove every rival: Grid {
    if is_rounding(rival, exact, outline, unit) {
      distance(rounded, exact) <= distance(rival, exact)
    }
  } by {
    no_rival_is_closer(exact, rounded, rival, moves, _prices)
  }

  rounded
}

// A table adds up just when this makes all of its lines add up, so its totals can be rounded like
// any other figure. Doing it twice gives the table back.
fn with_totals_negated(table: Grid) -> Grid {
  proved require table.is_within(1 << 121)
  claim never panics
  claim terminates
  claim has_totals_negated(result, table)

  Grid.filled_by(table.height, table.width, (row, column) => {
    amount = table.rows[row][column]
    if (row == table.height - 1) == (column == table.width - 1) { amount } else { -amount }
  })
}
