// Every number in the report. They're worked out from the amounts and the outline, without names.
import ./grid { Grid }
import ./money { Cents, Unit }
import ./outline { Outline }
import ./rounding { distance, is_rounding }

pub type Figures {
  pub readonly rounded: Grid,
  pub readonly moves: Grid,
  pub readonly moved_in_all: Cents,
  pub readonly largest_move: Cents,
  pub readonly exact: ProofOnly<Grid>,
}

pub fn Figures.of(gifts: Grid, outline: Outline, unit: Unit) -> Figures {
  proved require gifts.fits_in_a_file(), gifts.height == outline.class_count()
  claim never panics
  claim terminates
  claim outline.is_with_totals(result.exact, gifts)
  claim is_rounding(result.rounded, result.exact, outline, unit)
  claim every rival: Grid {
    if is_rounding(rival, result.exact, outline, unit) {
      result.moved_in_all <= distance(rival, result.exact)
    }
  }

  // Each rounded figure, less its move, is the true value.
  claim result.moves.height == result.exact.height, result.moves.width == result.exact.width
  claim every row in 0..result.exact.height {
    every column in 0..result.exact.width {
      result.rounded.at(row, column) - result.moves.at(row, column) == result.exact.at(row, column)
    }
  }

  claim result.moved_in_all == distance(result.rounded, result.exact)
  claim is_largest(result.largest_move, result.moves), result.largest_move < unit

  exact = outline.with_totals(gifts)
  rounded = rounding.round_table(exact, outline, unit)
  moves = moves_between(exact, rounded)
  prove every row in 0..exact.height {
    moved_across(moves, row, exact.width) == range_list(0, exact.width)
      .sum(column => (rounded.at(row, column) - exact.at(row, column)).abs())
  }

  (moved_in_all, largest_move) = measure(moves)
  Figures { rounded, moves, moved_in_all, largest_move, exact: proof_only(exact) }
}

fn moves_between(exact: Grid, rounded: Grid) -> Grid {
  proved require rounded.height == exact.height, rounded.width == exact.width
  proved require exact.is_within(1 << 120), rounded.is_within(1 << 121)
  claim never panics
  claim result.height == exact.height, result.width == exact.width
  claim every row in 0..exact.height {
    every column in 0..exact.width {
      result.at(row, column) == rounded.at(row, column) - exact.at(row, column)
    }
  }

  Grid.filled_by(exact.height, exact.width, (row, column) => {
    rounded.rows[row][column] - exact.rows[row][column]
  })
}

// Some figure moved this far, up or down, and none moved farther.
pub spec fn is_largest(largest: Int, moves: Grid) -> Bool {
  moves.is_within(largest) and any row in 0..moves.height {
    any column in 0..moves.width { moves.at(row, column).abs() == largest }
  }
}

spec fn moved_across(moves: Grid, row: Int, count: Int) -> Int {
  range_list(0, count).sum(column => moves.at(row, column).abs())
}

// Returns how far the figures moved in all, and how far the farthest did.
fn measure(moves: Grid) -> (Cents, Cents) {
  proved require moves.is_within(1 << 63), 0 < moves.height * moves.width <= 1 << 50
  claim never panics
  claim result.0 == range_list(0, moves.height).sum(row => moved_across(moves, row, moves.width))
  claim is_largest(result.1, moves)

  var in_all: Cents = 0, largest = moves.rows[0][0].abs()
  spec var top = 0
  spec var left = 0
  for row in 0..moves.height {
    invariant in_all == range_list(0, row).sum(above => moved_across(moves, above, moves.width))
    invariant 0 <= in_all <= (row * moves.width) << 63

    // The largest so far is at (top, left).
    invariant 0 <= top < moves.height, 0 <= left < moves.width, largest == moves.at(top, left).abs()

    // No move in the rows above is larger.
    invariant every above in 0..row {
      every column in 0..moves.width { moves.at(above, column).abs() <= largest }
    }

    spec before = in_all
    spec largest_before = largest
    prove (row + 1) * moves.width <= moves.height * moves.width
    for column in 0..moves.width {
      invariant in_all == before + moved_across(moves, row, column)
      invariant before <= in_all <= before + (column << 63), largest >= largest_before
      invariant 0 <= top < moves.height,
        0 <= left < moves.width,
        largest == moves.at(top, left).abs()
      invariant every earlier in 0..column { moves.at(row, earlier).abs() <= largest }

      size = moves.rows[row][column].abs()
      in_all += size
      if size > largest {
        largest = size
        spec top = row
        spec left = column
      }
    }
  }

  (in_all, largest)
}
