// How far each figure of a table has been moved from its true value, seen as a network.
//
// A figure that's been rounded up is a flow from its source line to its target, and one that's been
// rounded down is a flow the other way. A line adds up when as much flows out of it as flows in.
//
// The last figure, which is the grand total, is pinned to its nearest multiple.
import ./grid { Grid }
import ./lines { Flow, Lines }
import ./money { Cents, Unit }

part proofs/moves

pub type Moves {
  pub readonly exact: ProofOnly<Grid>,
  pub readonly grid: Grid,
  pub readonly unit: Unit,
  pub readonly lines: Lines,
  pub readonly outflows: List<List<Flow>>,  // the grid again, in the form that's quick to search
  pub readonly surpluses: List<Cents>,      // how much more flows out of each line than into it
}
  claim are_to_neighbors(@grid, @exact, @unit)
  claim money.is_nearest(@exact.last() + @grid.last(), @exact.last(), @unit)
  claim are_surpluses(@surpluses, @grid)
  claim every surplus in @surpluses { surplus % @unit == 0 }

// Each move takes its figure to the multiple just above or just below it.
pub spec fn are_to_neighbors(moves: Grid, exact: Grid, unit: Int) -> Bool {
  moves.height == exact.height and moves.width == exact.width and every row in 0..exact.height {
    every column in 0..exact.width {
      money.is_neighbor(exact.at(row, column) + moves.at(row, column), exact.at(row, column), unit)
    }
  }
}

pub spec fn are_surpluses(surpluses: [Cents], moves: Grid) -> Bool {
  surpluses.size == moves.height + moves.width
    and (every row in 0..moves.height { surpluses[row] == moves.sum_across(row, moves.width) })
    and (every column in 0..moves.width {
      surpluses[moves.height + column] == -moves.sum_down(column, moves.height)
    })
}

// One unit of surplus has gone from one line to another, and the other lines' are as they were.
pub spec fn passed_a_unit(before: Moves, after: Moves, from: Int, to: Int) -> Bool {
  after.surpluses.size == before.surpluses.size and every line in 0..before.surpluses.size {
    after.surpluses[line]
      == before.surpluses[line]
        - (if line == from { before.unit } else { 0 })
        + (if line == to { before.unit } else { 0 })
  }
}

pub spec fn Moves.are_nearest(self) -> Bool {
  every row in 0..@grid.height {
    every column in 0..@grid.width { -@unit <= 2 * @grid.at(row, column) <= @unit }
  }
}

// The moves that round each figure by itself.
pub fn Moves.to_nearest(exact: Grid, lines: Lines, unit: Unit) -> Moves {
  proved require exact.lines_sum_to_zero(), exact.has_room()
  claim never panics
  claim result.exact == exact, result.unit == unit
  claim result.are_nearest()

  grid = Grid.filled_by(exact.height, exact.width, (row, column) => {
    money.nearest_multiple(exact.rows[row][column], unit) - exact.rows[row][column]
  })

  surpluses = lines.surpluses(grid)
  proof surpluses_are_multiples(surpluses, grid, exact, unit)
  Moves { exact: proof_only(exact), grid, unit, lines, outflows: lines.outflows(grid), surpluses }
}

pub fn Moves.line_count(self) -> Int { @surpluses.size }

// The flow from one line to another, which is 0 if they don't cross.
pub fn Moves.flow(self, from: Int, to: Int) -> Cents {
  require 0 <= from < @line_count(), 0 <= to < @line_count()
  claim -@unit < result < @unit

  (row, column) = @lines.figure(min(from, to), max(from, to)) else return 0
  if from < to { @grid.rows[row][column] } else { -@grid.rows[row][column] }
}

// Whether the two lines are the last row and the last column, in either order.
pub fn Moves.is_pinned(self, from: Int, to: Int) -> Bool {
  (last_row, last_column) = (@lines.outline.class_count(), @line_count() - 1)
  (from == last_row and to == last_column) or (from == last_column and to == last_row)
}

// Rounds the figure where two lines cross the other way, which passes one unit of surplus from the
// first to the second. A figure that's on a multiple has no flow, so it can never be flipped.
pub fn Moves.flip(edit self, from: Int, to: Int) {
  require 0 <= from < @line_count(), 0 <= to < @line_count(), @flow(from, to) > 0
  require not @is_pinned(from, to)
  claim never panics
  claim @exact == old @exact, @unit == old @unit, passed_a_unit(old self, self, from, to)
  claim every a in 0..@surpluses.size {
    every b in 0..@surpluses.size {
      @flow(a, b)
        == (old self).flow(a, b)
          + if a == from and b == to { -@unit } else if a == to and b == from { @unit } else { 0 }
    }
  }

  proof surplus_is_bounded(self, from)
  proof surplus_is_bounded(self, to)
  (row, column) = @lines.figure(min(from, to), max(from, to)) else panic("there's a flow")
  flow = @flow(from, to) - @unit
  @grid.set(row, column, if from < to { flow } else { -flow })
  @outflows[from].retain(outflow => outflow.to != to)
  @outflows[to].push(Flow { to: from, amount: -flow })
  @surpluses[from] -= @unit
  @surpluses[to] += @unit
}

// How much farther from its true value a flip would leave a figure with this flow. It's negative if
// the figure would be nearer.
pub fn Moves.flip_cost(self, flow: Cents) -> Cents { @unit - 2 * flow }

pub spec fn Moves.net_cost(self, prices: [Cents], from: Int, to: Int) -> Int {
  if 0 <= from < prices.size == @surpluses.size and 0 <= to < prices.size {
    @unit - 2 * @flow(from, to) + prices[from] - prices[to]
  } else {
    0
  }
}

pub spec fn Moves.can_flip(self, from: Int, to: Int) -> Bool {
  0 <= from < @surpluses.size
    and 0 <= to < @surpluses.size
    and @flow(from, to) > 0
    and not @is_pinned(from, to)
}

// No flip has a negative cost, net of the difference between its lines' prices. The prices cancel
// around a loop of flips, so no such loop can bring the figures nearer to their true values.
pub spec fn Moves.is_priced_by(self, prices: [Cents]) -> Bool {
  prices.size == @surpluses.size and every from in 0..prices.size {
    every to in 0..prices.size {
      if @can_flip(from, to) { @net_cost(prices, from, to) >= 0 }
    }
  }
}
