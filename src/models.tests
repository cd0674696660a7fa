// Slow models of a rounding. They're written from the spec, and call none of the program's code.
import ./money { Cents, Unit }

// The figures of a table, row by row, with each row's total after it and the totals' row last.
// Before that comes a row for each of `subtotals`, which lists the classes that it counts.
pub fn model_figures(entries: [Cents], width: Int, subtotals: [List<Int>] = []) -> List<Cents> {
  rows = entries.chunks(width).map(row => row + [row.sum()])
  var figures = rows.flat_map(row => row)
  for classes in subtotals + [List.filled_by(rows.size, class => class)] {
    for column in 0..=width { figures.push(classes.sum(class => rows[class][column])) }
  }

  figures
}

// Halfway goes away from zero, as in a spreadsheet.
pub fn model_nearest(amount: Cents, unit: Unit) -> Cents {
  size = (2 * amount.abs() + unit) / (2 * i128(unit)) * unit
  if amount < 0 { -size } else { size }
}

// Returns how far the figures moved in all, or none if one isn't on a neighboring multiple, or the
// grand total isn't on its nearest.
pub fn model_distance(exact: [Cents], rounded: [Cents], unit: Unit) -> Cents? {
  if rounded.last() != model_nearest(exact[exact.size - 1], unit) { return none }
  var distance: Cents = 0
  for at, figure in rounded {
    below = exact[at] - exact[at].floor_mod(unit)
    if figure != below and (below == exact[at] or figure != below + unit) { return none }
    distance += (figure - exact[at]).abs()
  }

  distance
}

// Tries every way to round the entries up or down.
pub fn least_distance_of_all(
  entries: [Cents],
  width: Int,
  unit: Unit,
  subtotals: [List<Int>] = [],
) -> Cents {
  exact = model_figures(entries, width, subtotals)
  var distances = List<Cents>()
  for choice in 0..1 << entries.size {
    rounded = List.filled_by(
      entries.size,
      at => (entries[at].floor_div(unit) + ((choice >> at) & 1)) * unit,
    )
    if model_distance(exact, model_figures(rounded, width, subtotals), unit) is some(distance) {
      distances.push(distance)
    }
  }

  distances.min() else panic("the spec says that a rounding exists")
}
