test "a group's classes are gathered, and its subtotal follows them unless there's just one" {
  groups = Groups.by(["b", "a", "alone", "a", "b", "a"])
  expect groups.outline.subtotal_of == [1, 0, none, 0, 1, 0]
  expect groups.firsts == [0, 1, 2, 1, 0, 1, 1, 0]
  expect groups.row_order() == [0, 4, 7, 1, 3, 5, 6, 2, 8]
}

test "the only group has a subtotal too" {
  expect Groups.by(["a", "a"]).row_order() == [0, 1, 2, 3]
}

test "classes that are each alone stay in their order, with no subtotals" {
  groups = each(Groups.separate(3), Groups.by(["c", "a", "b"]))
  expect groups.outline.subtotal_of == [none, none, none]
  expect groups.row_order() == [0, 1, 2, 3]
}
