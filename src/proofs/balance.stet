part of balance

proof fn no_term_is_negative(count: Int, term: fn(Int) -> Int) {
  require every at in 0..count { term(at) >= 0 }
  claim range_list(0, count).sum(term) >= 0
  claim every at in 0..count { term(at) <= range_list(0, count).sum(term) }
  decreases count

  if count > 0 { no_term_is_negative(count - 1, term) }
}

// Whatever flows out of one line flows into another.
proof fn no_surplus_means_no_shortfall(moves: Moves) {
  require every surplus in moves.surpluses { surplus <= 0 }
  claim moves.grid.lines_sum_to_zero()

  spec height = moves.grid.height
  spec width = moves.grid.width
  grid.totals_agree(moves.grid)
  no_term_is_negative(height, row => -moves.grid.sum_across(row, width))
  no_term_is_negative(width, column => moves.grid.sum_down(column, height))
}
