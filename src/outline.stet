// Which classes each subtotal counts, and so what it is for a table to add up.
//
// A table here has the classes first, in the file's order, then the subtotals, and the Total row
// last. Only the report puts each subtotal below its own classes.
import ./grid { Grid }
import ./money { Cents }

part proofs/outline

pub type Outline {
  pub readonly subtotal_count: Size,
  pub readonly subtotal_of: List<Int?>,  // for each class, the subtotal that counts it, if any
}
  claim are_below(@subtotal_of, @subtotal_count), @subtotal_count <= @subtotal_of.size

pub spec fn are_below(subtotals: [Int?], count: Int) -> Bool {
  every item in subtotals {
    if item is some(subtotal) { 0 <= subtotal < count }
  }
}

pub fn Outline.new(subtotal_count: Size, take subtotal_of: List<Int?>) -> Outline {
  proved require are_below(subtotal_of, subtotal_count), subtotal_count <= subtotal_of.size

  Outline { subtotal_count, subtotal_of }
}

pub fn Outline.without_subtotals(class_count: Size) -> Outline {
  Outline(0, List.filled<Int?>(class_count, none))
}

pub fn Outline.class_count(self) -> Int { @subtotal_of.size }

pub fn Outline.total_row(self) -> Int { @class_count() + @subtotal_count }

// What a subtotal's own classes have in a column, among the first `count` classes.
pub spec fn Outline.group_sum(self, table: Grid, subtotal: Int, column: Int, count: Int) -> Int {
  range_list(0, count).sum(class => @counted(subtotal, class, table.at(class, column)))
}

pub spec fn Outline.counted(self, subtotal: Int, class: Int, amount: Int) -> Int {
  if 0 <= class < @subtotal_of.size and @subtotal_of[class] == subtotal { amount } else { 0 }
}

// Every row ends in its total, each subtotal is the sum of its own classes, and the Total row
// counts each class once.
pub spec fn Outline.adds_up(self, table: Grid) -> Bool {
  (classes, width) = (@class_count(), table.width)
  table.height == @total_row() + 1
    and width > 0
    and (every row in 0..table.height {
      table.sum_across(row, width - 1) == table.at(row, width - 1)
    })
    and (every subtotal in 0..@subtotal_count {
      every column in 0..width {
        @group_sum(table, subtotal, column, classes) == table.at(classes + subtotal, column)
      }
    })
    and every column in 0..width {
      table.sum_down(column, classes) == table.at(@total_row(), column)
    }
}

// The table is `gifts`, with rows for their subtotals, and a row and a column for their totals.
pub spec fn Outline.is_with_totals(self, table: Grid, gifts: Grid) -> Bool {
  gifts.height == @class_count()
    and table.width == gifts.width + 1
    and @adds_up(table)
    and every row in 0..gifts.height {
      every column in 0..gifts.width { table.at(row, column) == gifts.at(row, column) }
    }
}

pub fn Outline.with_totals(self, gifts: Grid) -> Grid {
  proved require gifts.fits_in_a_file(), gifts.height == @class_count()
  claim never panics
  claim terminates
  claim result.has_room()
  claim @is_with_totals(result, gifts)

  (classes, width) = (gifts.height, gifts.width + 1)
  prove classes * ((width - 1) << 63) <= 1 << 112, (@total_row() + 1) * width <= 1 << 50
  class_rows = gifts.with_row_sums()
  below = List.filled_by(width, column => @sums_below(class_rows, column))
  table = Grid.filled_by(@total_row() + 1, width, (row, column) => {
    if row < classes { class_rows.rows[row][column] } else { below[column][row - classes] }
  })

  proof sums_below_add_up(self, class_rows, table)
  table
}

// What goes below the classes in a column: its subtotals, and then its total.
fn Outline.sums_below(self, class_rows: Grid, column: Int) -> List<Cents> {
  spec limit = (class_rows.width - 1) << 63
  proved require class_rows.height == @class_count(), 0 <= column < class_rows.width
  proved require class_rows.is_within(limit), @class_count() * limit <= 1 << 112
  claim never panics
  claim result.size == @subtotal_count + 1,
    every subtotal in 0..@subtotal_count {
      result[subtotal] == @group_sum(class_rows, subtotal, column, @class_count())
    }

  claim result[@subtotal_count] == class_rows.sum_down(column, @class_count())
  claim every sum in result { -(1 << 112) <= sum <= 1 << 112 }

  var sums = List.filled<Cents>(@subtotal_count + 1, 0)
  for class, item in @subtotal_of {
    invariant sums.size == @subtotal_count + 1,
      every subtotal in 0..@subtotal_count {
        sums[subtotal] == @group_sum(class_rows, subtotal, column, class)
      }

    invariant sums[@subtotal_count] == class_rows.sum_down(column, class)
    invariant every sum in sums { -class * limit <= sum <= class * limit }

    amount = class_rows.rows[class][column]
    if item is some(subtotal) { sums[subtotal] += amount }
    sums[@subtotal_count] += amount
  }

  sums
}
