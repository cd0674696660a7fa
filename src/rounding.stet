// Rounds a whole table together. A table here is a grid whose last row and column are its totals.
import ./balance
import ./grid { Grid }
import ./money { Cents, Unit }

pub fn round_table(exact: Grid, unit: Unit) -> Grid {
  signed = Grid.filled_by(exact.height, exact.width, (row, column) => {
    with_sign(exact, row, column, exact.rows[row][column])
  })

  balanced = balance.balance(signed, unit)
  Grid.filled_by(exact.height, exact.width, (row, column) => {
    exact.rows[row][column] + with_sign(exact, row, column, balanced.moves.grid.rows[row][column])
  })
}

// Negates the row and column totals, but not the grand total. Every row and column then adds up to
// zero, so totals can be rounded like any other figure.
fn with_sign(table: Grid, row: Int, column: Int, amount: Cents) -> Cents {
  if (row == table.height - 1) == (column == table.width - 1) { amount } else { -amount }
}
