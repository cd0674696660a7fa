// A rectangle of amounts, and its totals.
import ./money { Cents }

pub type Grid {
  pub readonly height: Size,
  pub readonly width: Size,
  pub readonly rows: List<List<Cents>>,
}
  claim @rows.size == @height, every row in @rows { row.size == @width }

pub inline fn Grid.filled_by(height: Size, width: Size, amount: fn(Int, Int) -> Cents) -> Grid {
  rows = List.filled_by(height, row => List.filled_by(width, column => amount(row, column)))
  Grid { height, width, rows }
}

// Returns none if a row doesn't have `width` amounts.
pub fn Grid.of(width: Size, take rows: List<List<Cents>>) -> Grid? {
  if rows.any(row => row.size != width) { return none }
  Grid { height: rows.size, width, rows }
}

pub fn Grid.set(edit self, row: Int, column: Int, amount: Cents) { @rows[row][column] = amount }

pub fn Grid.row_sums(self) -> List<Cents> { @rows.map(row => row.sum()) }

pub fn Grid.column_sums(self) -> List<Cents> {
  List.filled_by(@width, column => @rows.sum(row => row[column]))
}

// Adds a last column of row totals and a last row of column totals, which meet in the grand total.
pub fn Grid.with_totals(self) -> Grid {
  var rows = @rows.map(row => row + [row.sum()])
  totals = List.filled_by(@width + 1, column => rows.sum(row => row[column]))
  rows.push(totals)
  Grid { height: @height + 1, width: @width + 1, rows }
}

test "totals are added down the side and along the bottom" {
  gifts = Grid.of(3, [[1, 2, 3], [40, 0, -60]]) else panic("the rows are alike")
  expect gifts.with_totals().rows == [[1, 2, 3, 6], [40, 0, -60, -20], [41, 2, -57, -14]]
}

test "a grid can't be ragged" { expect Grid.of(2, [[1, 2], [3]]) is none }
