// Lays out the rounded table, and a second table of how far each figure moved.
import unicode
import ./figures { Figures }
import ./grid { Grid }
import ./money { Cents, Unit }
import ./sheet { Sheet }

data Section { title: Text, rows: List<List<Text>> }

pub type Report { sections: List<Section>, summary: Text }

pub fn Report.of(sheet: Sheet, unit: Unit) -> Report {
  figures = Figures.of(sheet.gifts, unit)
  published = Section {
    title: "Gifts in dollars, rounded to multiples of ${money.in_unit(unit, unit)}",
    rows: labeled(sheet, figures.rounded, amount => money.in_unit(amount, unit)),
  }

  moved = Section {
    title: "How far each figure moved, in dollars (rounded minus exact)",
    rows: labeled(sheet, figures.moves, money.as_change),
  }

  Report { sections: [published, moved], summary: summary_of(figures) }
}

// Writes out a table that has totals, with the funds above it and the classes beside it.
fn labeled(sheet: Sheet, table: Grid, write: fn(Cents) -> Text) -> List<List<Text>> {
  var rows: List<List<Text>> = [[sheet.corner] + sheet.funds + ["Total"]]
  for row, label in sheet.classes + ["Total"] { rows.push([label] + table.rows[row].map(write)) }
  rows
}

fn summary_of(figures: Figures) -> Text {
  in_all = money.with_cents(figures.moved_in_all)
  largest = money.with_cents(figures.largest_move)
  "The figures moved ${in_all} in all, and the largest move was ${largest}."
}

pub fn Report.text(self) -> Text {
  var text = ""
  for section in @sections {
    var alignments = List.filled(section.rows[0].size, unicode.Align.right)
    alignments[0] = :left
    text.add("{section.title}\n\n{unicode.format_table(section.rows, alignments)}\n")
  }

  "{text}{@summary}\n"
}
