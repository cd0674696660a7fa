// A rectangle of amounts. It takes an Outline to say which of its rows are totals.
import ./money { Cents }
import ./proofs/sums

pub type Grid {
  pub readonly height: Size,
  pub readonly width: Size,
  pub readonly rows: List<List<Cents>>,
}
  claim @rows.size == @height, every row in @rows { row.size == @width }

pub spec fn Grid.at(self, row: Int, column: Int) -> Int {
  if 0 <= row < @height and 0 <= column < @width { @rows[row][column] } else { 0 }
}

// The last figure of the last row, which in a table with totals is the grand total.
pub spec fn Grid.last(self) -> Int { @at(@height - 1, @width - 1) }

// The sum of the first `count` amounts in a row.
pub spec fn Grid.sum_across(self, row: Int, count: Int) -> Int {
  range_list(0, count).sum(column => @at(row, column))
}

// The sum of the first `count` amounts in a column.
pub spec fn Grid.sum_down(self, column: Int, count: Int) -> Int {
  range_list(0, count).sum(row => @at(row, column))
}

pub spec fn Grid.is_within(self, limit: Int) -> Bool {
  every row in 0..@height {
    every column in 0..@width { -limit <= @at(row, column) <= limit }
  }
}

// What a file can hold: each amount has 64 bits, and with a name for each row and column, there
// are no more cells than in the longest text.
pub spec fn Grid.fits_in_a_file(self) -> Bool {
  @height > 0
    and @width > 0
    and @is_within(1 << 63)
    and (@height + 1) * (@width + 1) <= (1 << 48) + 1
}

// There's room to round the figures in 128 bits, and to add up their moves.
pub spec fn Grid.has_room(self) -> Bool { @is_within(1 << 120) and @height * @width <= 1 << 50 }

pub inline fn Grid.filled_by(height: Size, width: Size, amount: fn(Int, Int) -> Cents) -> Grid {
  claim result.height == height, result.width == width
  claim every row in 0..height {
    every column in 0..width { result.at(row, column) == amount(row, column) }
  }

  rows = List.filled_by(height, row => List.filled_by(width, column => amount(row, column)))
  Grid { height, width, rows }
}

// Returns none if a row doesn't have `width` amounts.
pub fn Grid.of(width: Size, take rows: List<List<Cents>>) -> Grid? {
  claim (result is none) == any row in rows { row.size != width }
  claim if result is some(grid) { grid.width == width and grid.rows == rows }

  if rows.any(row => row.size != width) { return none }
  Grid { height: rows.size, width, rows }
}

pub fn Grid.set(edit self, row: Int, column: Int, amount: Cents) {
  require 0 <= row < @height, 0 <= column < @width
  claim @height == old @height, @width == old @width
  claim every r in 0..@height {
    every c in 0..@width {
      @at(r, c) == if r == row and c == column { amount } else { (old self).at(r, c) }
    }
  }

  @rows[row][column] = amount
}

pub fn Grid.plus(self, other: Grid) -> Grid {
  require other.height == @height, other.width == @width
  proved require @is_within(1 << 120), other.is_within(1 << 63)
  claim never panics
  claim terminates
  claim result.height == @height, result.width == @width
  claim every row in 0..@height {
    every column in 0..@width {
      result.at(row, column) == @at(row, column) + other.at(row, column)
    }
  }

  Grid.filled_by(@height, @width, (row, column) => @rows[row][column] + other.rows[row][column])
}

fn Grid.row_sums(self) -> List<Cents> {
  proved require @is_within(1 << 63)
  claim never panics
  claim every sum in result { -(@width << 63) <= sum <= @width << 63 }
  claim result.size == @height, every row in 0..@height { result[row] == @sum_across(row, @width) }

  prove every row in @rows {
    every count in 0..=row.size { -(count << 63) <= row[..count].sum() <= count << 63 }
  } by {
    sums.partial_sums_are_bounded(row, amount => amount, 1 << 63)
  }

  @rows.map(row => row.sum())
}

// Adds a last column, which has each row's sum.
pub fn Grid.with_row_sums(self) -> Grid {
  proved require @fits_in_a_file()
  claim never panics
  claim terminates
  claim result.height == @height, result.width == @width + 1
  claim result.is_within(@width << 63)
  claim every row in 0..@height {
    every column in 0..@width { result.at(row, column) == @at(row, column) }
  }

  claim every row in 0..@height { result.sum_across(row, @width) == result.at(row, @width) }

  across = @row_sums()
  Grid.filled_by(@height, @width + 1, (row, column) => {
    if column < @width { @rows[row][column] } else { across[row] }
  })
}
