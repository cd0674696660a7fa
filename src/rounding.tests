import graph
import random
import ./helpers { Side, grid_of }
import ./models { least_distance_of_all, model_distance, model_figures, model_nearest }

fn round_with(gifts: List<List<Cents>>, outline: Outline, unit: Unit) -> List<List<Cents>> {
  round_table(outline.with_totals(grid_of(gifts)), outline, unit).rows
}

fn round_ungrouped(gifts: List<List<Cents>>, unit: Unit) -> List<List<Cents>> {
  round_with(gifts, Outline.without_subtotals(gifts.size), unit)
}

// Asks the graph library. With the totals negated and every figure rounded down, each row and
// column is short by some units, which the figures that go up have to supply at the least cost.
// The grand total has no choice, so it gets no edge.
fn least_distance_by_library(entries: [Cents], width: Int, unit: Unit) -> Cents {
  height = entries.size / width
  source = height + width + 2
  var edges = List<(Int, Int)>(), capacities = List<u32>(), costs = List<u32>()
  var short = List.filled(source, 0)
  total_move = Int(model_nearest(entries.sum(), unit) - entries.sum())
  short[height] -= total_move
  short[source - 1] -= total_move

  figures = model_figures(entries, width)
  for at, figure in figures[..figures.size - 1] {
    (row, column) = (at / (width + 1), at % (width + 1))
    rest =
      Int((if (row == height) == (column == width) { figure } else { -figure }).floor_mod(unit))
    if rest == 0 { continue }
    short[row] += rest
    short[height + 1 + column] += rest
    edges.push((row, height + 1 + column))
    capacities.push(1)
    costs.push(u32(unit - rest))
  }

  for line, amount in short {
    edges.push(if line <= height { (source, line) } else { (line, source + 1) })
    capacities.push(u32(amount / unit))
    costs.push(0)
  }

  network = graph.Network.from_edges(source + 2, edges) else panic("the edges are in range")

  // The figures move as far down in all as they move up.
  flow = network.min_cost_flow(source, source + 1, capacities, costs, entries.size + source)
  2 * (flow.cost(costs) + max(total_move, 0))
}

// Rounds the entries, checks the spec's rules, and returns how far the figures moved in all.
fn checked_distance(
  entries: [Cents],
  width: Int,
  unit: Unit,
  subtotals: [List<Int>] = [],
) -> Cents {
  gifts = entries.chunks(width).map(row => copy row)
  subtotal_of = List.filled_by(gifts.size, class => subtotals.find_where(group => group.has(class)))
  rounded = round_with(gifts, Outline(subtotals.size, subtotal_of), unit)
  figures = rounded.flat_map(row => row)
  rounded_entries = rounded[..gifts.size].flat_map(row => row[..width])
  if figures != model_figures(rounded_entries, width, subtotals) {
    panic("the table doesn't add up")
  }

  exact = model_figures(entries, width, subtotals)
  model_distance(exact, figures, unit) else panic("a figure moved too far")
}

test "three small gifts that would each round to nothing" {
  expect round_ungrouped([[300, 400, 350]], 1000) == [[0, 1000, 0, 1000], [0, 1000, 0, 1000]]
}

test "a total that's on a multiple stays put, as does a zero" {
  expect round_ungrouped([[600, 0, 700, 700], [0, 0, 2000, 100]], 1000)
    == [[0, 0, 1000, 1000, 2000], [0, 0, 2000, 0, 2000], [0, 0, 3000, 1000, 4000]]
}

test "a half goes up, when that adds up" {
  expect round_ungrouped([[500]], 1000) == [[1000, 1000], [1000, 1000]]
}

test "the grand total goes to its nearest multiple, even if the rest then moves more" {
  // Two roundings tie at 3,200. With every figure at 0, they'd move only 2,800.
  expect round_ungrouped([[0, 200], [300, 200]], 1000)[2][2] == 1000
  expect checked_distance([0, 200, 300, 200], 2, 1000) == 3200
}

test "a subtotal on a multiple stays put, though each of its classes is nearer to the one above" {
  gifts: List<List<Cents>> = [[70], [60], [70], [30], [40], [30]]
  expect round_ungrouped(gifts, 100).map(row => row[0]) == [100, 100, 100, 0, 0, 0, 300]
  expect round_with(gifts, Outline(2, [0, 0, 0, 1, 1, 1]), 100).map(row => row[0])
    == [100, 0, 100, 0, 100, 0, 200, 100, 300]
}

// The spec allows any of the closest roundings, but an editor who runs last year's table again
// expects last year's figures. So these record the choices that the program has always made.
fn entries_rounded(gifts: List<List<Cents>>, unit: Unit) -> List<List<Cents>> {
  round_ungrouped(gifts, unit)[..gifts.size].map(row => copy row[..row.size - 1])
}

test "a tie between equal gifts is always settled the same way" {
  expect entries_rounded([[5, 5]], 10) == [[0, 10]]
  expect entries_rounded([[5], [5]], 10) == [[0], [10]]
  expect entries_rounded([[-5, -5]], 10) == [[0, -10]]
  expect entries_rounded([[4, 4, 4]], 10) == [[10, 0, 0]]
  expect entries_rounded([[5, 5], [5, 5]], 10) == [[0, 10], [10, 0]]
  expect entries_rounded([[1, 1, 1], [1, 1, 1], [1, 1, 1]], 3) == [[3, 0, 0], [0, 3, 0], [0, 0, 3]]
}

test "so are the ties in a larger table, whose routes are longer" {
  gifts = List.filled_by(
    8,
    row => List.filled_by(12, column => i128((row * column + row / 3 + column / 2) % 4)),
  )
  expect entries_rounded(gifts, 4).map(row => row.map(gift => "{gift}").join("")) == [
    "000044440000",
    "004004040040",
    "000400400404",
    "000440400004",
    "000444000044",
    "040040040400",
    "004000044040",
    "400004404000",
  ]
}

// Ways to group four classes: together, apart, beside classes that are alone, and all in one.
const groupings: List<List<List<Int>>> = [
  [[0, 1], [2, 3]],
  [[1, 2], [0, 3]],
  [[0, 2]],
  [[0, 1, 3]],
  [[0, 1, 2, 3]],
]

fn check_closest(entries: [Cents], width: Int, unit: Unit, subtotals: [List<Int>] = []) {
  expect checked_distance(entries, width, unit, subtotals)
    == least_distance_of_all(entries, width, unit, subtotals)
}

// Tries every table of gifts that are less than the unit, and every table of such losses.
fn check_all_remainders(height: Int, width: Int, unit: Unit, subtotals: [List<Int>] = []) {
  for code in 0..unit.pow(height * width) {
    for sign in [1, -1] {
      entries = List.filled_by(height * width, at => i128(sign * (code / unit.pow(at) % unit)))
      check_closest(entries, width, unit, subtotals)
    }
  }
}

test "every small table of remainders gets its closest rounding, grouped or not" {
  for unit in [2, 3, 4] { check_all_remainders(2, 3, unit) }
  for subtotals in groupings {
    check_all_remainders(4, 2, 2, subtotals)
    check_all_remainders(4, 1, 6, subtotals)
  }
}

test "any amounts and any unit get the closest rounding, grouped or not" (
  amounts: [Int; 9],
  height: Side,
  width: Side,
  unit: Unit,
) {
  entries = amounts.map(amount => i128(amount))
  check_closest(entries[..height * width], width, unit)
  for subtotals in groupings { check_closest(entries[..8], 2, unit, subtotals) }
}

test "the largest amounts and units don't overflow, grouped or not" {
  (low, high) = (i128(Int.min_value()), i128(Int.max_value()))
  unit = each(1, Int.max_value() / 5, Int.max_value())
  check_closest([high, high - 1, high / 2, low, high / 3, high, high / 2, low / 3, high], 3, unit)
  for subtotals in groupings {
    check_closest([high, low, high - 1, low / 3, high / 2, low, high, high / 3], 2, unit, subtotals)
  }
}

test "three funds, whose routes are longer, get the closest rounding in groups" {
  var rng = random.new(u64(each(0..12)))
  (unit, subtotals) = (each(3, 1000), each(groupings))
  check_closest(List.filled_by(12, _ => i128(rng.below(3 * unit) - unit)), 3, unit, subtotals)
}

test "larger tables move as little as the graph library says they can" {
  var rng = random.new(u64(each(0..10)))
  unit = each(2, 7, 100_000)  // The small units make many ties.
  (height, width) = (1 + rng.below(30), 1 + rng.below(30))
  entries = List.filled_by(height * width, _ => {
    i128(if rng.below(3) == 0 { 0 } else { rng.below(9 * unit) - unit })
  })

  expect checked_distance(entries, width, unit) == least_distance_by_library(entries, width, unit)
}
