part of report

// A class's group is named by its subtotal's label, or if it has none, by the class's own.
proof fn some_label_shows_group(section: Section, sheet: Sheet, order: [Int], class: Int) {
  require sheet.groups.are_gathered_in(order), section.has_labels(sheet, order)
  require 0 <= class < sheet.group_names.size
  claim section.shows_group_of(sheet, class)

  spec subtotal = sheet.groups.outline.subtotal_of[class]
  spec row = if subtotal is some(number) { sheet.classes.size + number } else { class }
  every_row_is_listed(order, sheet.groups.outline.total_row(), row)
  if order.find(row) is some(at) {
    spec class_name = name_at(sheet.classes, class)
    if subtotal is not none {
      label_shows(section, at + 1, name_at(sheet.group_names, sheet.groups.firsts[row]), 0)
    } else if section.rows[at + 1][0].bytes == class_name {
      label_shows(section, at + 1, class_name, 0)
    } else {
      label_shows(section, at + 1, name_at(sheet.group_names, class), class_name.size + 2)
    }
  }
}

// A lemma that called `on_one_line` itself could only be used where that's known to return.
spec fn name_at(names: [Text], at: Int) -> [u8] {
  if names.get(at) is some(name) and name.size <= 1 << 48 { on_one_line(name).bytes } else { [] }
}

proof fn every_row_is_listed(order: [Int], count: Int, row: Int) {
  require 0 <= row < count <= order.size, is_permutation(order[..count], range_list(0, count))
  claim order.has(row)

  prove range_list(0, count)[row] == row
}

proof fn label_shows(section: Section, at: Int, text: [u8], offset: Int) {
  require 1 <= at < section.rows.size, section.rows[at].size > 0
  require 0 <= offset, appears_at(section.rows[at][0].bytes, text, offset)
  claim section.shows(text)
}
