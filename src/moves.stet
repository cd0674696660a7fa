// How far each figure of a table has been moved from its true value, seen as a network.
//
// Rows and columns are both called lines, and are numbered together, rows first. A figure that's
// been rounded up is a flow from its row to its column, and one that's been rounded down is a flow
// from its column to its row. A line adds up when as much flows out of it as flows in.
import ./grid { Grid }
import ./money { Cents, Unit }

pub data Moves {
  grid: Grid,
  unit: Unit,
  surpluses: List<Cents>,  // how much more flows out of each line than into it
}

// The moves that round each figure by itself.
pub fn Moves.to_nearest(exact: Grid, unit: Unit) -> Moves {
  grid = Grid.filled_by(exact.height, exact.width, (row, column) => {
    money.nearest_multiple(exact.rows[row][column], unit) - exact.rows[row][column]
  })

  surpluses = grid.row_sums() + grid.column_sums().map(sum => -sum)
  Moves { grid, unit, surpluses }
}

pub fn Moves.line_count(self) -> Int { @grid.height + @grid.width }

// The flow from one line to another, which is 0 if they don't cross.
pub fn Moves.flow(self, from: Int, to: Int) -> Cents {
  height = @grid.height
  if from < height and to >= height { return @grid.rows[from][to - height] }
  if from >= height and to < height { return -@grid.rows[to][from - height] }
  0
}

// Rounds the figure where two lines cross the other way, which passes one unit of surplus from the
// first to the second. A figure that's on a multiple has no flow, so it can never be flipped.
pub fn Moves.flip(edit self, from: Int, to: Int) {
  require @flow(from, to) > 0

  height = @grid.height
  flow = @flow(from, to) - @unit
  if from < height {
    @grid.set(from, to - height, flow)
  } else {
    @grid.set(to, from - height, -flow)
  }

  @surpluses[from] -= @unit
  @surpluses[to] += @unit
}

// How much farther from its true value a flip would leave the figure. It's negative if the figure
// would be nearer.
pub fn Moves.flip_cost(self, from: Int, to: Int) -> Cents { @unit - 2 * @flow(from, to) }
