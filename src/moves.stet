// How far each figure of a table has been moved from its true value, seen as a network.
//
// A figure that's been rounded up is a flow from its source line to its target, and one that's been
// rounded down is a flow the other way. A line adds up when as much flows out of it as flows in.
//
// The last figure, which is the grand total, is pinned to its nearest multiple.
import ./grid { Grid }
import ./lines { Flow, Lines }
import ./money { Cents, Unit }
import ./proofs/sums

part proofs/moves

pub type Moves {
  pub readonly exact: ProofOnly<Grid>,
  pub readonly grid: Grid,
  pub readonly unit: Unit,
  pub readonly lines: Lines,
  pub readonly outflows: List<List<Flow>>,  // the grid again, in the form that's quick to search
  pub readonly surpluses: List<Cents>,      // how much more flows out of each line than into it
}
  claim are_to_neighbors(@grid, @exact, @unit)
  claim money.is_nearest(@exact.last() + @grid.last(), @exact.last(), @unit)
  claim @lines.fit(@grid), @lines.are_surpluses(@surpluses, @grid)
  claim @lines.are_outflows(@outflows, @grid)
  claim every surplus in @surpluses { surplus % @unit == 0 }

// Each move takes its figure to the multiple just above or just below it.
pub spec fn are_to_neighbors(moves: Grid, exact: Grid, unit: Int) -> Bool {
  moves.height == exact.height and moves.width == exact.width and every row in 0..exact.height {
    every column in 0..exact.width {
      money.is_neighbor(exact.at(row, column) + moves.at(row, column), exact.at(row, column), unit)
    }
  }
}

// One unit of surplus has gone from one line to another, and the other lines' are as they were.
pub spec fn passed_a_unit(before: Moves, after: Moves, from: Int, to: Int) -> Bool {
  after.surpluses.size == before.surpluses.size and every line in 0..before.surpluses.size {
    after.surpluses[line]
      == before.surpluses[line]
        - (if line == from { before.unit } else { 0 })
        + (if line == to { before.unit } else { 0 })
  }
}

pub spec fn Moves.are_nearest(self) -> Bool {
  every row in 0..@grid.height {
    every column in 0..@grid.width { -@unit <= 2 * @grid.at(row, column) <= @unit }
  }
}

// The moves that round each figure by itself.
pub fn Moves.to_nearest(exact: Grid, lines: Lines, unit: Unit) -> Moves {
  proved require lines.add_up(exact), exact.has_room()
  claim never panics
  claim result.exact == exact, result.unit == unit, result.lines == lines
  claim result.are_nearest()

  prove every row in exact.rows {
    every amount in row { -(1 << 120) <= amount <= 1 << 120 }
  }

  grid = Grid.filled_by(exact.height, exact.width, (row, column) => {
    money.nearest_multiple(exact.rows[row][column], unit) - exact.rows[row][column]
  })

  surpluses = lines.surpluses(grid)
  proof surpluses_are_multiples(lines, grid, exact, unit)
  Moves { exact: proof_only(exact), grid, unit, lines, outflows: lines.outflows(grid), surpluses }
}

pub fn Moves.line_count(self) -> Int { @surpluses.size }

pub spec fn Moves.flow(self, from: Int, to: Int) -> Int {
  claim -@unit < result < @unit

  @lines.flow(@grid, from, to)
}

// Whether the two lines are the Total row's and the Total column's, in either order. They cross at
// the grand total.
pub fn Moves.is_pinned(self, from: Int, to: Int) -> Bool {
  (total_row_line, total_column_line) = (@lines.outline.class_count(), @line_count() - 1)
  (from == total_row_line and to == total_column_line)
    or (from == total_column_line and to == total_row_line)
}

// Rounds the figure where two lines cross the other way, which passes one unit of surplus from the
// first to the second. A figure that's on a multiple has no flow, so it can never be flipped.
pub fn Moves.flip(edit self, from: Int, to: Int) {
  proved require @can_flip(from, to)
  claim never panics
  claim @exact == old @exact, @unit == old @unit, @lines == old @lines
  claim passed_a_unit(old self, self, from, to)
  claim every a in 0..@surpluses.size {
    every b in 0..@surpluses.size {
      @flow(a, b)
        == (old self).flow(a, b)
          + if a == from and b == to { -@unit } else if a == to and b == from { @unit } else { 0 }
    }
  }

  proof lines.surplus_is_bounded(@lines, @grid, from)
  proof lines.surplus_is_bounded(@lines, @grid, to)
  proof lines.figure_of_flow(@lines, @grid, from, to)
  (row, column) = @lines.figure(min(from, to), max(from, to))
  move = @grid.rows[row][column]
  spec before = @grid
  spec listed = @outflows
  proof lines.flow_of_figure(@lines, @grid, row, column)
  proof grand_total_is_pinned(self, row, column)
  @grid.set(row, column, if move > 0 { move - @unit } else { move + @unit })
  proof lines.flow_after_change(@lines, before, @grid, row, column)
  proof lines.surplus_after_change(@lines, before, @grid, row, column)
  @outflows[from].retain(outflow => outflow.to != to)
  @outflows[to].push(Flow { to: from, amount: @unit - move.abs() })
  prove every a in 0..listed.size {
    every b in 0..listed.size {
      if lines.leads_to(listed[a], b) and (a != from or b != to) { lines.leads_to(@outflows[a], b) }
    }
  }

  prove lines.leads_to(@outflows[to], from)
  @surpluses[from] -= @unit
  @surpluses[to] += @unit
}

// How much farther from its true value a flip would leave a figure with this flow. It's negative if
// the figure would be nearer.
pub fn Moves.flip_cost(self, flow: Cents) -> Cents { @unit - 2 * flow }

pub spec fn Moves.net_cost(self, prices: [Cents], from: Int, to: Int) -> Int {
  if 0 <= from < prices.size == @surpluses.size and 0 <= to < prices.size {
    @unit - 2 * @flow(from, to) + prices[from] - prices[to]
  } else {
    0
  }
}

pub spec fn Moves.can_flip(self, from: Int, to: Int) -> Bool {
  0 <= from < @surpluses.size
    and 0 <= to < @surpluses.size
    and @flow(from, to) > 0
    and not @is_pinned(from, to)
}

// No flip has a negative cost, net of the difference between its lines' prices. The prices cancel
// around a loop of flips, so no such loop can bring the figures nearer to their true values.
pub spec fn Moves.is_priced_by(self, prices: [Cents]) -> Bool {
  prices.size == @surpluses.size and every from in 0..prices.size {
    every to in 0..prices.size {
      if @can_flip(from, to) { @net_cost(prices, from, to) >= 0 }
    }
  }
}
