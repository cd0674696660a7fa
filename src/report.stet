// Lays out the rounded table, and a second table of how far each figure moved.
import ./figures { Figures }
import ./grid { Grid }
import ./layout
import ./money { Cents, DecimalPlaces, Unit }
import ./names { is_same_name, on_one_line }
import ./sheet { Sheet }

part proofs/report

// What the first table's figures are written in.
pub table Scale | words: Str {
  dollars       | "dollars"
  thousands     | "thousands of dollars"
}

data Section { title: Text, rows: List<List<Text>> }

pub type Report { sections: List<Section>, summary: Text }
  claim every section in @sections { section.rows.size > 0 and section.rows[0].size > 0 }

// The funds are above the table in the sheet's order, and the rows' labels are beside it in
// `order`.
spec fn Section.has_labels(self, sheet: Sheet, order: [Int]) -> Bool {
  width = sheet.funds.size
  @rows.size == order.size + 1
    and (every row in @rows { row.size == width + 2 })
    and @rows[0][0] == on_one_line(sheet.corner)
    and (every column, fund in sheet.funds { @rows[0][column + 1] == on_one_line(fund) })
    and @rows[0][width + 1] == "Total"
    and every at, row in order { is_label(@rows[at + 1][0], sheet, row) }
}

// A class goes by its name, and a subtotal by its group's, as the group's first class spells it. A
// group that has no subtotal is named beside its one class, unless that would say the same twice.
spec fn is_label(label: Str, sheet: Sheet, row: Int) -> Bool {
  if sheet.classes.get(row) is some(class) {
    is_alone = sheet.groups.outline.subtotal_of[row] is none
    if is_alone and sheet.group_names.get(row) is some(group) and not is_same_name(class, group) {
      return label.bytes
        == on_one_line(class).bytes + " (".bytes + on_one_line(group).bytes + ")".bytes
    }

    return label == on_one_line(class)
  }

  if row == sheet.groups.outline.total_row() { return label == "Total" }
  sheet.groups.firsts.get(row) is some(first)
    and sheet.group_names.get(first) is some(group)
    and label.bytes == on_one_line(group).bytes + " total".bytes
}

// Some row's label has the name of the class's group in it, as the sheet spells it somewhere.
spec fn Section.shows_group_of(self, sheet: Sheet, class: Int) -> Bool {
  group = sheet.group_names.get(class) else return false
  (any name in sheet.group_names { is_same_name(name, group) and @shows(on_one_line(name)) })
    or any name in sheet.classes { is_same_name(name, group) and @shows(on_one_line(name)) }
}

spec fn Section.shows(self, text: [u8]) -> Bool {
  any at in 1..@rows.size { @rows[at].size > 0 and @rows[at][0].bytes.contains(text) }
}

// What's written for a figure, counting from the row below the funds and from the first fund.
spec fn Section.cell(self, row: Int, column: Int) -> [u8] {
  if @rows.get(row + 1) is some(cells) and cells.get(column + 1) is some(cell) {
    cell.bytes
  } else {
    []
  }
}

spec fn Scale.spells(self, text: [u8], amount: Int) -> Bool {
  match self {
    :dollars => money.spells(text, amount)
    :thousands => money.spells_thousands(text, amount)
  }
}

pub fn Report.of(sheet: Sheet, unit: Unit, scale: Scale) -> Report {
  // The scale plays no part in the figures, so it can't change which way one is rounded.
  spec true_figures = Figures.of(sheet.gifts, sheet.groups.outline, unit)
  spec true_order = sheet.groups.row_order()
  claim never panics
  claim terminates
  claim sheet.groups.are_gathered_in(true_order)
  claim if sheet.group_column is none { true_order == range_list(0, sheet.classes.size + 1) }
  claim result.sections.size == 2
  claim every section in result.sections { section.has_labels(sheet, true_order) }
  claim every at, row in true_order {
    every column in 0..=sheet.funds.size {
      scale.spells(result.sections[0].cell(at, column), true_figures.rounded.at(row, column))
        and money.spells_change(
          result.sections[1].cell(at, column),
          true_figures.moves.at(row, column),
        )
    }
  }

  // With a unit of whole thousands, every figure in thousands is a whole number.
  claim if scale is :thousands and unit % 100_000 == 0 {
    every at in 0..true_order.size {
      every column in 0..=sheet.funds.size { not result.sections[0].cell(at, column).has('.') }
    }
  }

  spec multiples = money.in_unit(unit, unit)
  claim result.sections[0].title == match scale {
    :dollars => "Gifts in dollars, rounded to multiples of ${multiples}"
    :thousands => "Gifts in thousands of dollars, rounded to multiples of ${multiples}"
  }

  spec in_all = money.with_cents(true_figures.moved_in_all)
  spec largest = money.with_cents(true_figures.largest_move)
  claim result.summary == "The figures moved ${in_all} in all, and the largest move was ${largest}."

  figures = Figures.of(sheet.gifts, sheet.groups.outline, unit)
  order = sheet.groups.row_order()
  prove every row in order { 0 <= row < figures.rounded.height }

  published = Section {
    title: "Gifts in {scale.words}, rounded to multiples of ${money.in_unit(unit, unit)}",
    rows: match scale {
      :dollars => labeled(sheet, order, figures.rounded, amount => money.in_unit(amount, unit))
      :thousands => {
        places = places_for_all(figures.rounded)
        labeled(sheet, order, figures.rounded, amount => money.in_thousands(amount, places))
      }
    },
  }

  moved = Section {
    title: "How far each figure moved, in dollars (rounded minus exact)",
    rows: labeled(sheet, order, figures.moves, money.as_change),
  }

  // In each table, a figure's cell is one down and one across, past the labels.
  prove every at, row in order {
    every column in 0..figures.rounded.width {
      scale.spells(published.cell(at, column), figures.rounded.at(row, column))
    }
  } by {
    spec amount = figures.rounded.rows[row][column]
    prove published.rows[at + 1][column + 1] == match scale {
      :dollars => money.in_unit(amount, unit)
      :thousands => money.in_thousands(amount, places_for_all(figures.rounded))
    }
  }

  prove every at, row in order {
    every column in 0..figures.moves.width {
      money.spells_change(moved.cell(at, column), figures.moves.at(row, column))
    }
  } by {
    prove moved.rows[at + 1][column + 1] == money.as_change(figures.moves.rows[row][column])
  }

  Report { sections: [published, moved], summary: summary_of(figures) }
}

pub proof fn every_group_is_shown(sheet: Sheet, unit: Unit, scale: Scale) {
  claim every section in Report.of(sheet, unit, scale).sections {
    every class in 0..sheet.group_names.size { section.shows_group_of(sheet, class) }
  }

  prove every section in Report.of(sheet, unit, scale).sections {
    every class in 0..sheet.group_names.size { section.shows_group_of(sheet, class) }
  } by {
    some_label_shows_group(section, sheet, sheet.groups.row_order(), class)
  }
}

// The fewest decimal places that show every figure exactly in thousands. The figures all get that
// many, so that their points line up.
fn places_for_all(table: Grid) -> DecimalPlaces {
  claim never panics
  claim terminates
  claim every row in table.rows {
    every amount in row { result >= money.places_in_thousands(amount) }
  }

  claim if (every row in table.rows {
    every amount in row { amount % 100_000 == 0 }
  }) {
    result == 0
  }

  var places: DecimalPlaces = 0
  for row in table.rows {
    for amount in row { places = max(places, money.places_in_thousands(amount)) }
  }

  places
}

// Writes out a table that has totals, with the funds above it and its rows in `order`.
inline fn labeled(
  sheet: Sheet,
  order: [Int],
  table: Grid,
  write: fn(Cents) -> Text,
) -> List<List<Text>> {
  proved require every row in order { 0 <= row <= sheet.groups.outline.total_row() }

  headings = [on_one_line(sheet.corner)] + sheet.funds.map(fund => on_one_line(fund)) + ["Total"]
  labels = order.map(row => label_of(sheet, row))
  spec first_row = headings
  var rows: List<List<Text>> = [headings]
  for at, label in labels {
    invariant rows.size == at + 1, rows[0] == first_row

    // Each row so far is its label, and then its figures.
    invariant every above in 0..at {
      rows[above + 1].size == table.width + 1
        and rows[above + 1][0] == labels[above]
        and every column in 0..table.width {
          rows[above + 1][column + 1] == write(table.rows[order[above]][column])
        }
    }

    rows.push([label] + table.rows[order[at]].map(write))
  }

  rows
}

fn label_of(sheet: Sheet, row: Int) -> Text {
  proved require 0 <= row <= sheet.groups.outline.total_row()
  claim never panics
  claim is_label(result, sheet, row)

  if row < sheet.classes.size { return label_of_class(sheet, row) }
  if row == sheet.groups.outline.total_row() { return "Total" }
  "{on_one_line(sheet.group_names[sheet.groups.firsts[row]])} total"
}

fn label_of_class(sheet: Sheet, row: Int) -> Text {
  proved require 0 <= row < sheet.classes.size

  class = sheet.classes[row]
  group = sheet.group_names.get(row) else return on_one_line(class)
  has_subtotal = sheet.groups.outline.subtotal_of[row] is not none
  if has_subtotal or is_same_name(class, group) { return on_one_line(class) }
  "{on_one_line(class)} ({on_one_line(group)})"
}

fn summary_of(figures: Figures) -> Text {
  in_all = money.with_cents(figures.moved_in_all)
  largest = money.with_cents(figures.largest_move)
  "The figures moved ${in_all} in all, and the largest move was ${largest}."
}

pub fn Report.text(self) -> Text {
  claim never panics
  claim terminates

  var text = ""
  for section in @sections {
    text.add("{section.title}\n\n{layout.aligned(section.rows)}\n")
  }

  "{text}{@summary}\n"
}
