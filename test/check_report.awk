# Checks a report against the table that it was made from, which is one of make_table's:
#
#   awk -v funds=N -v unit=CENTS -v scale=DOLLARS -f check_report.awk TABLE REPORT
#
# A rounded figure of 1 stands for `scale` dollars. A row goes by its class's name, a subtotal's by
# its group's, and the last by "Total". The column of totals is number funds + 1.
#
# awk's numbers are floats, but these sums of cents are small enough to be exact. A function's
# parameters after the wide gap are its local variables.

FNR == NR {
  if (FNR > 1) read_class()
  next
}

/^([CG][0-9]+|Total) / { read_printed_row() }

END {
  order_rows()
  check_labels()
  check_moves()
  check_sums_across()
  check_sums_down()
  check_grand_total()
}

function cents(text) {
  gsub(/[,+]/, "", text)
  return sprintf("%.0f", text * 100) + 0
}

function refuse(why) {
  print why
  exit 1
}

function refuse_figure(why, row, column) { refuse(why " in row " row ", column " column) }

# Adds a line of the table to its group, and its gifts to `exact`.
function read_class(    cells, class, group, column, gift) {
  group = split($0, cells, ",") > funds + 1 ? cells[funds + 2] : "alone " FNR
  class = cells[1]
  if (!size[group]) groups[++group_count] = group
  members[group, ++size[group]] = class
  group_of[class] = group
  for (column = 1; column <= funds; column++) {
    gift = cents(cells[column + 1])
    add_gift(class, column, gift)
    add_gift(group, column, gift)
    add_gift("Total", column, gift)
  }
}

function add_gift(row, column, gift) {
  exact[row, column] += gift
  exact[row, funds + 1] += gift
}

# Adds a line of the report to `labels`, and to `rounded` or `moved`.
function read_printed_row(    column, amount) {
  labels[++label_count] = substr($0, 1, index($0, "  ") - 1)
  for (column = 1; column <= funds + 1; column++) {
    amount = cents($(NF - funds - 1 + column))
    if (is_second_table) moved[$1, column] = amount
    else rounded[$1, column] = amount * scale
  }
  if ($1 == "Total") is_second_table = 1
}

# Lists in `rows` the rows that each table should have, from the top.
function order_rows(    at, group, member) {
  for (at = 1; at <= group_count; at++) {
    group = groups[at]
    for (member = 1; member <= size[group]; member++) rows[++row_count] = members[group, member]
    if (size[group] > 1) rows[++row_count] = group
  }
  rows[++row_count] = "Total"
}

function label_of(row) {
  if (row ~ /^G/) return row " total"
  if ((row in group_of) && group_of[row] ~ /^G/ && size[group_of[row]] == 1) {
    return row " (" group_of[row] ")"
  }
  return row
}

function check_labels(    at, label) {
  if (label_count != 2 * row_count) refuse("a line is missing or extra")
  for (at = 1; at <= row_count; at++) {
    label = label_of(rows[at])
    if (labels[at] != label || labels[row_count + at] != label) {
      refuse("the wrong label in row " rows[at])
    }
  }
}

# Each figure is on a neighboring multiple, and less its move is the true value.
function check_moves(    at, row, column, figure, move) {
  for (at = 1; at <= row_count; at++) {
    row = rows[at]
    for (column = 1; column <= funds + 1; column++) {
      figure = rounded[row, column]
      move = moved[row, column]
      if (figure % unit != 0) refuse_figure("not a multiple", row, column)
      if (figure - move != exact[row, column]) refuse_figure("the wrong move", row, column)
      if (move >= unit || move <= -unit) refuse_figure("moved too far", row, column)
    }
  }
}

function check_sums_across(    at, row, column, sum) {
  for (at = 1; at <= row_count; at++) {
    row = rows[at]
    sum = 0
    for (column = 1; column <= funds; column++) sum += rounded[row, column]
    if (sum != rounded[row, funds + 1]) refuse_figure("the wrong row total", row, funds + 1)
  }
}

# A subtotal or a total comes after all of the classes that it counts.
function check_sums_down(    at, row, column, sums) {
  for (at = 1; at <= row_count; at++) {
    row = rows[at]
    for (column = 1; column <= funds + 1; column++) {
      if (row in group_of) {
        sums[group_of[row], column] += rounded[row, column]
        sums["Total", column] += rounded[row, column]
      } else if (sums[row, column] != rounded[row, column]) {
        refuse_figure("the wrong subtotal or column total", row, column)
      }
    }
  }
}

# It's on its nearest multiple, and exactly halfway goes away from zero.
function check_grand_total(    move, away_from_zero) {
  move = moved["Total", funds + 1]
  away_from_zero = exact["Total", funds + 1] < 0 ? -move : move
  if (2 * away_from_zero > unit || 2 * away_from_zero <= -unit) refuse("not the nearest total")
}
