#!/bin/sh
# Rounds tables far larger than a report would print, and checks what's printed against the input.
# awk's numbers are floats, but these sums of cents are small enough to be exact.
set -eu

# Writes a table of $1 classes by $2 funds, whose amounts are of the kind $3.
make_table() {
  awk -v classes="$1" -v funds="$2" -v kind="$3" 'BEGIN {
    seed = 1
    for (fund = 1; fund <= funds; fund++) printf ",F%d", fund
    for (class = 1; class <= classes; class++) {
      printf "\nC%d", class
      for (fund = 1; fund <= funds; fund++) {
        seed = seed * 16807 % 2147483647
        if (kind == "varied") cents = seed % 10000000 - 100000
        if (kind == "sparse") cents = seed % 5 ? 0 : seed % 7 * 25000
        if (kind == "halves") cents = 50000
        if (kind == "small") cents = seed % 50000
        printf ",%.2f", cents / 100
      }
    }
  }'
}

# Checks the report in the file $4 against the table of $1 by $2 in the file $3.
check_report() {
  awk -v classes="$1" -v funds="$2" -v unit=100000 '
    function cents(text) { gsub(/[,+]/, "", text); return sprintf("%.0f", text * 100) + 0 }
    function refuse(why) { print why " in row " row ", column " column; exit 1 }
    FNR == NR {
      if (FNR == 1) next
      split($0, cells, ",")
      for (column = 1; column <= funds; column++) {
        gift = cents(cells[column + 1])
        exact[FNR - 1, column] = gift
        exact[FNR - 1, funds + 1] += gift
        exact[classes + 1, column] += gift
        exact[classes + 1, funds + 1] += gift
      }
      next
    }
    /^(C[0-9]+|Total) / {
      row = lines % (classes + 1) + 1
      for (column = 1; column <= funds + 1; column++) {
        if (lines <= classes) rounded[row, column] = cents($(column + 1))
        else moved[row, column] = cents($(column + 1))
      }
      lines++
    }
    END {
      if (lines != 2 * (classes + 1)) refuse("a line is missing")
      for (row = 1; row <= classes + 1; row++) for (column = 1; column <= funds + 1; column++) {
        figure = rounded[row, column]
        move = moved[row, column]
        if (figure % unit != 0) refuse("not a multiple")
        if (figure - move != exact[row, column]) refuse("the wrong move")
        if (move >= unit || move <= -unit) refuse("moved too far")
        if (column <= funds) across[row] += figure
        else if (across[row] != figure) refuse("the wrong row total")
        if (row <= classes) down[column] += figure
        else if (down[column] != figure) refuse("the wrong column total")
      }
      row = classes + 1; column = funds + 1
      away_from_zero = exact[row, column] < 0 ? -moved[row, column] : moved[row, column]
      if (2 * away_from_zero > unit || 2 * away_from_zero <= -unit) refuse("not the nearest total")
    }' "$3" "$4"
}

# The slowest table here needs about a tenth of this.
cpu_seconds=20

round_gifts() (
  ulimit -t "$cpu_seconds"
  "$PROGRAM" --unit 1000 gifts.csv
)

try_table() {
  echo "$1 classes by $2 funds, $3"
  make_table "$1" "$2" "$3" > gifts.csv
  round_gifts > report || { echo "it failed, or took over $cpu_seconds seconds"; exit 1; }
  check_report "$1" "$2" gifts.csv report
  round_gifts | cmp - report  # A second run gives the same answer.
}

try_table 100 1000 varied
try_table 100 1000 sparse
try_table 100 1000 halves
try_table 1000 10 varied

# No shape may make a table of 12,000 gifts slow, whatever the gifts are.
for kind in small varied sparse halves; do
  for classes in 12000 3000 120 4 1; do
    try_table "$classes" $((12000 / classes)) "$kind"
  done
done
